// Who may see and do what. Queries and mutations get their rows from these functions, and don't
// test the user themselves.
import server/backend { User }
import ./roles { Duty }
import ./state { State }
import ./ticket { Ticket }

pub fn duties(user: User) -> List<Duty> {
  Duty.all.filter(duty => roles.with_rank(user.role).has(duty))
}

// Everyone who works here may read every ticket.
pub fn open_tickets(db: State, _user: User) -> List<(Int, Ticket)> { db.tickets.all().to_list() }
