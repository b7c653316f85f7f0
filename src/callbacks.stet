// Calling a customer, and recording what came of it.
import calls { Seen }
import server/backend { Tx, User }
import ../share/call { Call, Quote }
import ../share/worksheet { Worksheet }
import ./access
import ./account
import ./history { Event }
import ./state { State }
import ./ticket { Attempt, Details, Phone, Reach, Remark, Ticket }
import ./fairness

pub data CallSheet { details: Details, phone: Phone, worksheet: Worksheet, is_looked_over: Bool }

export query sheet(user: User, db: State, number: Int) -> CallSheet {
  // The caller rings this bicycle's customer, about this bicycle's repairs.
  claim if succeeds {
    db.tickets.row(number) is some(saved)
      and result.details == saved.details
      and result.worksheet == saved.worksheet
      and result.is_looked_over == saved.is_looked_over()
      and access.is_phone_of(db, number, result.phone)
  }

  ticket = access.ticket_to_change(db, user, number, :customers)
  phone = access.phone(db, user, number) else panic("checking in saves a phone number")
  CallSheet {
    details: ticket.details,
    phone,
    worksheet: ticket.worksheet,
    is_looked_over: ticket.is_looked_over(),
  }
}

// `seen` is none if the page knows of a change that the caller hasn't been warned of (`on_call` in
// site/src/decisions.stet). `note` is the caller's own, and no repair's words.
export mutation record(
  user: User,
  edit db: State,
  edit tx: Tx,
  number: Int,
  seen: Seen<Quote?>,
  outcome: Call,
  note: Remark,
) {
  // A call is saved just when it's in order, has something to record, and is up to date.
  claim succeeds
    == (access.open_to(old db, user, number, :customers) is some(was)
      and seen.value == call.quote(was.worksheet)
      and call.is_in_order(outcome, was.worksheet)
      and (outcome.replies.size > 0 or outcome.limit != was.worksheet.limit or not note.is_blank()))

  claim if succeeds and old db.tickets.row(number) is some(was) {
    db.tickets.row(number)?.worksheet == outcome.applied_to(was.worksheet)
  }

  var ticket = access.ticket_to_change(db, user, number, :customers)
  seen.check_unchanged(
    call.quote(ticket.worksheet),
    "The repairs or the limit changed during your call. Go over them with the customer again.",
  )

  events = events_of(outcome, ticket.worksheet, note)
  proof fairness.a_call_is_fair(outcome, ticket.worksheet)
  ticket.worksheet = outcome.applied_to(ticket.worksheet)
  if events.is_empty() {
    fail calls.invalid("Choose an answer, change the limit or add a note.")
  }

  ticket.end_wait()  // If anything is still unanswered, the wait starts afresh.
  history.save(edit db, tx, number, ticket, events)
}

fn events_of(outcome: Call, before: Worksheet, remark: Remark) -> List<Event> {
  claim result.is_empty()
    == ((every repair in before.repairs {
      every reply in outcome.replies { reply.repair_id != repair.id }
    })
      and outcome.limit == before.limit
      and remark.is_blank())

  var events = List<Event>()
  for repair in before.repairs {
    reply = outcome.replies.first_where(reply => reply.repair_id == repair.id) else continue
    events.push(:answered(repair.title, reply.price, reply.verdict))
  }

  if outcome.limit != before.limit { events.push(:limit_changed(before.limit, outcome.limit)) }
  if not remark.is_blank() { events.push(:noted(remark)) }
  events
}

// ## Calls that haven't brought an answer

pub data ShownAttempt { reach: Reach, by: Text, is_mine: Bool, at: Moment }

pub fn last_attempt(db: State, user: User, ticket: Ticket) -> ShownAttempt? {
  Attempt { reach, user_id, at } = try ticket.last_attempt
  ShownAttempt { reach, by: account.name_of(db, user_id), is_mine: user_id == user.id, at }
}

// Shows the rest of the counter that this customer is being called. If two people press Call at
// once, the second is told.
export mutation start(
  user: User,
  edit db: State,
  edit tx: Tx,
  number: Int,
  seen: Seen<ShownAttempt?>,
) {
  ticket = access.ticket_to_change(db, user, number, :customers)
  if not ticket.needs_call() { fail calls.invalid("This customer no longer needs a call.") }
  seen.check_unchanged(last_attempt(db, user, ticket), "Someone has just called this customer.")
  save_attempt(edit db, tx, number, ticket, :dialing, "")
}

export mutation miss(
  user: User,
  edit db: State,
  edit tx: Tx,
  number: Int,
  left_message: Bool,
  note: Remark,
) {
  ticket = access.ticket_to_change(db, user, number, :customers)
  save_attempt(
    edit db,
    tx,
    number,
    ticket,
    if left_message { :left_message } else { :no_answer },
    note,
  )
}

fn save_attempt(
  edit db: State,
  tx: Tx,
  number: Int,
  take ticket: Ticket,
  reach: Reach,
  remark: Str,
) {
  ticket.last_attempt = Attempt { reach, user_id: tx.user_id, at: tx.now }
  var events: List<Event> = [:attempted(reach)]
  if not remark.is_blank() { events.push(:noted(remark)) }
  history.save(edit db, tx, number, ticket, events)
}
