// Who may see and do what. Queries and mutations get their rows from these functions, and don't
// test the user themselves.
import calls
import server/backend { User }
import server/private_rows { Private }
import ./change_rules
import ./history { Entry }
import ./roles { Duty }
import ./state { State }
import ./ticket { Phone, Ticket }
import ./fairness

pub fn duties(user: User) -> List<Duty> { Duty.all.filter(duty => has(user, duty)) }

fn has(user: User, duty: Duty) -> Bool { roles.with_rank(user.role).has(duty) }

pub fn permit(user: User, duty: Duty) {
  if not has(user, duty) { fail calls.forbidden(refusal(duty)) }
}

table refusal(duty: Duty) -> Str {
  :repairs   => "Only a mechanic can do that."
  :customers => "Only counter staff can do that."
  :accounts  => "Only an owner can do that."
}

// ## Tickets
// Everyone who works here may read every ticket.

pub fn ticket(db: State, _user: User, number: Int) -> Ticket {
  db.tickets.get(number) else fail calls.not_found("There's no ticket #{number}.")
}

pub fn all_tickets(db: State, _user: User) -> List<(Int, Ticket)> { db.tickets.all().to_list() }

pub fn newest_tickets(db: State, _user: User, count: Size) -> List<Ticket> {
  db.tickets.all().reversed().limit(count).values()
}

// The bicycle that came in first is first.
pub fn open_tickets(db: State, _user: User) -> List<(Int, Ticket)> {
  claim every row in result { db.tickets.row(row.0) == row.1 and row.1.handed_back is none }
  claim every number: Int {
    if db.tickets.row(number) is some(ticket) and ticket.handed_back is none {
      any row in result { row.0 == number }
    }
  }

  db.tickets.all_by(it => it.in_shop).to_list()
}

pub fn history(db: State, _user: User, number: Int) -> List<Entry> {
  db.history.all().under(number).values()
}

// Returns the ticket if it's still open, and the user has the duty that their change falls under.
pub fn ticket_to_change(db: State, user: User, number: Int, duty: Duty) -> Ticket {
  claim succeeds == (open_to(db, user, number, duty) is not none)
  claim if succeeds {
    db.tickets.row(number) == result and change_rules.has_distinct_ids(result.worksheet)
  }

  claim if succeeds { fairness.is_fair(result.worksheet, result.worksheet) }

  permit(user, duty)
  found = ticket(db, user, number)
  if found.handed_back is not none { fail calls.invalid("That bicycle has been handed back.") }
  if not change_rules.has_distinct_ids(found.worksheet) {
    panic("`State.invariants` rules this out")
  }

  proof fairness.no_change_is_fair(found.worksheet)
  found
}

// The same ticket, for claims.
pub spec fn open_to(db: State, user: User, number: Int, duty: Duty) -> Ticket? {
  saved = try db.tickets.row(number)
  if roles.with_rank(user.role).has(duty) and saved.handed_back is none { saved } else { none }
}

// ## Phone numbers
// They belong to the counter as a whole, and not to whoever wrote them down.

pub fn sealed(phone: Phone) -> Private<Phone> { Private("counter", phone) }

// Returns none to someone who doesn't deal with customers.
pub fn phone(db: State, user: User, number: Int) -> Phone? {
  claim if result is not none { roles.with_rank(user.role) is :counter | :owner }
  claim if result is some(found) { is_phone_of(db, number, found) }

  if not has(user, :customers) { return none }
  stored = try db.phones.get(number)
  copy try stored.read(private_rows.read_as(stored.owner))
}

// Whether that's the number that is saved for this ticket, for claims.
pub spec fn is_phone_of(db: State, number: Int, phone: Phone) -> Bool {
  db.phones.row(number) is some(stored) and stored == Private(stored.owner, phone)
}
