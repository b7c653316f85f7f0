// Checking a bicycle in, booking jobs, reading and correcting its ticket, and handing it back.
import calls { Edit, Seen }
import server/backend { Tx, User }
import ../share/money { Amount }
import ../share/repair { Terms }
import ../share/stage { Stage }
import ../share/totals
import ../share/worksheet { Worksheet }
import ./access
import ./bench
import ./booking
import ./history { Event }
import ./roles { Duty }
import ./state { State }
import ./ticket { Details, Phone, Ticket }
import ./fairness

// What the counter writes down about a customer and their bicycle.
pub data Intake { details: Details, phone: Phone }

// `phone` is none for someone who may not see it.
pub data ShownTicket {
  number: Int,
  details: Details,
  phone: Phone?,
  worksheet: Worksheet,
  stage: Stage,
  checked_in: Moment,
  handed_back: Moment?,
  my_duties: List<Duty>,
}

const first_number = 101

export query one(user: User, db: State, number: Int) -> ShownTicket {
  claim if succeeds {
    db.tickets.row(number) is some(saved)
      and result.details == saved.details
      and result.worksheet == saved.worksheet
      and result.stage == saved.stage()
      and if result.phone is some(phone) { access.is_phone_of(db, number, phone) }
  }

  ticket = access.ticket(db, user, number)
  ShownTicket {
    number,
    details: ticket.details,
    phone: access.phone(db, user, number),
    worksheet: ticket.worksheet,
    stage: ticket.stage(),
    checked_in: ticket.checked_in,
    handed_back: ticket.handed_back,
    my_duties: access.duties(user),
  }
}

// Returns the number for the bicycle's tag.
export mutation check_in(
  user: User,
  edit db: State,
  edit tx: Tx,
  intake: Intake,
  limit: Amount,
  jobs: List<Terms> = [],
) -> Int {
  claim succeeds == (roles.with_rank(user.role) is :counter | :owner and booking.are_bookable(jobs))
  claim if succeeds {
    old db.tickets.row(result) is none
      and db.tickets.row(result) is some(new)
      and booking.has_just(new.worksheet, limit, jobs)
      and not new.is_looked_over()
  }

  claim if succeeds { access.is_phone_of(db, result, intake.phone) }

  access.permit(user, :customers)
  number = first_number + db.tickets.size()
  if db.tickets.has(number) { panic("no ticket is ever deleted, so that number is free") }
  worksheet = booking.at_check_in(edit tx, limit, jobs)
  proof fairness.a_booking_is_fair(Worksheet { limit: 0 }, worksheet)
  ticket = Ticket { details: intake.details, worksheet, checked_in: tx.now }
  var events: List<Event> = [:checked_in(limit)]
  for job in jobs { events.push(:booked(job.title, job.price, job.note)) }
  history.save(edit db, tx, number, ticket, events)
  db.phones.insert(number, access.sealed(intake.phone))
  number
}

export mutation book(user: User, edit db: State, edit tx: Tx, number: Int, job: Terms) {
  claim succeeds
    == (access.open_to(old db, user, number, :customers) is some(was)
      and was.worksheet.repairs.size < 100
      and bench.is_free(was.worksheet.repairs, job.title))

  claim if succeeds and old db.tickets.row(number) is some(was) {
    db.tickets.row(number) is some(now) and booking.is_added(was.worksheet, now.worksheet, job)
  }

  // A booking doesn't stand in for an inspection, or undo one. Nor does it start, end or restart a
  // wait for a call. `State.invariants` has the condition for that.
  claim if succeeds and old db.tickets.row(number) is some(was) {
    db.tickets.row(number) is some(now)
      and now.is_looked_over() == was.is_looked_over()
      and if was.needs_call() == (was.waiting_since is not none) {
        now.waiting_since == was.waiting_since
      }
  }

  claim if succeeds {
    history.added(old db, db, number) is some([:booked(title, price, note)])
      and title == job.title
      and price == job.price
      and note == job.note
  }

  var ticket = access.ticket_to_change(db, user, number, :customers)
  spec before = ticket.worksheet
  booking.add(edit ticket.worksheet, tx.new_id(), job)
  proof booking.disturbs_nothing(before, ticket.worksheet, job)
  proof fairness.a_booking_is_fair(before, ticket.worksheet)
  history.save(edit db, tx, number, ticket, [:booked(job.title, job.price, job.note)])
}

export mutation correct(
  user: User,
  edit db: State,
  edit tx: Tx,
  number: Int,
  change: Edit<Intake>,
) -> Intake {
  claim if succeeds { access.is_phone_of(db, number, result.phone) }

  ticket = access.ticket_to_change(db, user, number, :customers)
  phone = access.phone(db, user, number) else panic("checking in saves a phone number")
  intake = change.over(Intake { details: ticket.details, phone })
  history.save(edit db, tx, number, Ticket { ..ticket, details: intake.details }, [:corrected])
  db.phones.put(number, access.sealed(intake.phone))
  intake
}

// A customer may take their bicycle at any time that no repair is under way or stopped part-way.
// `seen` is what they were billed from, or none if the page knows that the counter missed a change.
export mutation hand_back(
  user: User,
  edit db: State,
  edit tx: Tx,
  number: Int,
  seen: Seen<Worksheet?>,
) {
  claim succeeds
    == (seen.value is some(billed)
      and access.open_to(old db, user, number, :customers)?.worksheet == billed
      and every repair in billed.repairs {
        repair.progress is not :started and not repair.is_stopped_part_way
      })

  // The ticket is closed as the counter saw it, and its history has that worksheet's bill.
  claim if succeeds {
    db.tickets.row(number) is some(closed)
      and closed.handed_back is not none
      and closed.worksheet == seen.value
      and history.added(old db, db, number) is some([:handed_back(paid)])
      and paid == totals.bill(closed.worksheet)
  }

  var ticket = access.ticket_to_change(db, user, number, :customers)
  seen.check_unchanged(ticket.worksheet, "The repairs have just changed. Check the bill again.")
  if stage.why_it_must_stay(ticket.worksheet) is some(reason) { fail calls.invalid(reason) }

  ticket.handed_back = tx.now
  history.save(edit db, tx, number, ticket, [:handed_back(totals.bill(ticket.worksheet))])
}
