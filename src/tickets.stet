// Checking a bicycle in, and reading and correcting its ticket.
import calls { Edit }
import server/backend { Tx, User }
import ../share/money { Amount }
import ../share/worksheet { Worksheet }
import ./access
import ./history
import ./roles { Duty }
import ./state { State }
import ./ticket { Details, Phone, Ticket }

// What the counter writes down about a customer and their bicycle.
pub data Intake { details: Details, phone: Phone }

// `phone` is none for someone who may not see it.
pub data ShownTicket {
  number: Int,
  details: Details,
  phone: Phone?,
  worksheet: Worksheet,
  checked_in: Moment,
  my_duties: List<Duty>,
}

const first_number = 101

export query one(user: User, db: State, number: Int) -> ShownTicket {
  ticket = access.ticket(db, user, number)
  ShownTicket {
    number,
    details: ticket.details,
    phone: access.phone(db, user, number),
    worksheet: ticket.worksheet,
    checked_in: ticket.checked_in,
    my_duties: access.duties(user),
  }
}

// Returns the number for the bicycle's tag.
export mutation check_in(
  user: User,
  edit db: State,
  edit tx: Tx,
  intake: Intake,
  limit: Amount,
) -> Int {
  access.permit(user, :customers)
  number = first_number + db.tickets.size()  // No ticket is ever deleted, so this is a new one.
  ticket = Ticket { details: intake.details, worksheet: Worksheet { limit }, checked_in: tx.now }
  history.save(edit db, tx, number, ticket, [:checked_in(limit)])
  db.phones.insert(number, access.sealed(intake.phone))
  number
}

export mutation correct(
  user: User,
  edit db: State,
  edit tx: Tx,
  number: Int,
  change: Edit<Intake>,
) -> Intake {
  ticket = access.ticket_to_change(db, user, number, :customers)
  phone = access.phone(db, user, number) else panic("checking in saves a phone number")
  intake = change.over(Intake { details: ticket.details, phone })
  history.save(edit db, tx, number, Ticket { ..ticket, details: intake.details }, [:corrected])
  db.phones.put(number, access.sealed(intake.phone))
  intake
}
