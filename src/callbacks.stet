// Recording what came of a call to a customer.
import calls { Seen }
import server/backend { Tx, User }
import ../share/call { Call, Quote }
import ../share/repair { Note }
import ../share/worksheet { Worksheet }
import ./access
import ./history { Event }
import ./state { State }
import ./ticket { Details, Phone }

pub data CallSheet { details: Details, phone: Phone, worksheet: Worksheet }

export query sheet(user: User, db: State, number: Int) -> CallSheet {
  ticket = access.ticket_to_change(db, user, number, :customers)
  phone = access.phone(db, user, number) else panic("checking in saves a phone number")
  CallSheet { details: ticket.details, phone, worksheet: ticket.worksheet }
}

export mutation record(
  user: User,
  edit db: State,
  edit tx: Tx,
  number: Int,
  seen: Seen<Quote>,
  outcome: Call,
  note: Note,
) {
  var ticket = access.ticket_to_change(db, user, number, :customers)
  seen.check_unchanged(
    call.quote(ticket.worksheet),
    "The repairs or the limit changed during your call. Go over them with the customer again.",
  )

  events = events_of(outcome, ticket.worksheet, note)
  ticket.worksheet = outcome.applied_to(ticket.worksheet)
  if events.is_empty() {
    fail calls.invalid("Choose an answer, change the limit or add a note.")
  }

  ticket.waiting_since = none  // If anything is still unanswered, the wait starts afresh.
  history.save(edit db, tx, number, ticket, events)
}

fn events_of(outcome: Call, before: Worksheet, note: Note) -> List<Event> {
  var events = List<Event>()
  for repair in before.repairs {
    reply = outcome.replies.first_where(reply => reply.repair_id == repair.id) else continue
    events.push(:answered(repair.title, reply.price, reply.verdict))
  }

  if outcome.limit != before.limit { events.push(:limit_changed(before.limit, outcome.limit)) }
  if not note.is_blank() { events.push(:noted(note)) }
  events
}
