// These tests break each rule in `State.rules` on purpose. The mutations never do, so nothing else
// would notice if a rule were weakened or removed.

import sim
import tasks
import ../share/money { Amount }
import ../share/repair { Answer, Progress, Repair }
import ../share/worksheet { found }
import ./access
import ./ticket { Details }

// The chain is cleared, the wheel is over the limit, and the bell waits behind it.
fn sample_ticket() -> Ticket {
  repairs: List<Repair> = [
    found("Chain", 60),
    found("Wheel", 90),
    found("Bell", 5),
    found("Tape", 20, :no),
    found("Tube", 10, progress: :done),
    found("Fork", 300, :undecided),
  ]
  details = Details { customer: "Ann", bicycle: "Tourer" }
  Ticket {
    details,
    worksheet: Worksheet { limit: 100, repairs },
    checked_in: Moment.epoch(),
    waiting_since: Moment.epoch(),
  }
}

fn record(edit db: State, number: Int, user_id: Str = "me") {
  entry = Entry { at: Moment.epoch(), user_id, events: [:corrected] }
  db.history.put((number, db.history.count_under(number)), entry)
}

fn sample_state() -> State {
  var sample = State {}
  sample.tickets.insert(1, sample_ticket())
  record(edit sample, 1)
  sample.tickets.insert(9, Ticket {
    ..sample_ticket(),
    handed_back: Moment.epoch(),
    waiting_since: none,
  })

  for number in [1, 9] { sample.phones.insert(number, access.sealed("555-0142")) }
  sample
}

// Returns the name of the rule that this edit breaks, if any, when the user "me" makes it.
fn broken_rule(role: Role, make_edit: fn(edit State)) -> Text? {
  broken_since(sample_state(), role, make_edit)
}

fn broken_since(before: State, role: Role, make_edit: fn(edit State)) -> Text? {
  var after = copy before, tx = saved_state.fake_tx("me", Moment.epoch(), role.rank())
  make_edit(edit after)
  saved_state.run_rules(before, after, edit tx)
  tx.broken_rule.map(error => "{error.text()}")
}

// The same for an edit of the sample's ticket, which is recorded in its history.
fn broken_by_edit(role: Role, make_edit: fn(edit Ticket)) -> Text? {
  broken_rule(role, db => {
    _ = db.tickets.update(1, ticket => make_edit(edit ticket))
    record(edit db, 1)
  })
}

test "only an owner can set someone else's name" {
  expect broken_rule(:mechanic, db => db.names.put("me", "Me")) is none
  expect broken_rule(:owner, db => db.names.put("bo", "Bo")) is none
  expect broken_rule(each(:mechanic, :counter), db => db.names.put("bo", "Bo"))
    == "only an owner can set someone else's name"
}

test "a ticket is never deleted" {
  expect broken_rule(:owner, db => db.tickets.remove(1)) == "a ticket is never deleted"
}

test "a ticket never changes once it's handed back" {
  expect broken_rule(:owner, db => {
    db.tickets.put(9, sample_ticket())
    record(edit db, 9)
  }) == "a ticket never changes once it's handed back"
}

test "a bicycle isn't handed back during a repair" {
  progress = each(Progress.not_started, Progress.started, Progress.done)
  broken = broken_by_edit(:owner, ticket => {
    ticket.worksheet.repairs[0].progress = progress
    ticket.handed_back = Moment.epoch()
    ticket.end_wait()
  })

  expect if progress is :started {
    broken == "a bicycle isn't handed back during a repair"
  } else {
    broken is none
  }
}

test "a bicycle isn't handed back in pieces" {
  expect broken_by_edit(:owner, ticket => {
    ticket.worksheet.repairs[1].is_stopped_part_way = true
    ticket.handed_back = Moment.epoch()
    ticket.end_wait()
  }) == "a bicycle isn't handed back in pieces"
}

test "every change to a ticket goes in its history" {
  expect broken_rule(:owner, db => {
    db.tickets.insert(2, sample_ticket())
    record(edit db, 1)
  }) == "every change to a ticket goes in its history"
}

test "the history is only added to, and in one's own name" {
  rule = "the history is only added to, and in one's own name"
  expect broken_rule(:owner, db => record(edit db, 1)) is none
  expect broken_rule(:owner, db => record(edit db, 1, user_id: "bo")) == rule
  expect broken_rule(:owner, db => db.history.remove((1, 0))) == rule
}

test "only the counter can check a bicycle in or out, or change its details or its limit" {
  rule = "only the counter can check a bicycle in or out, or change its details or its limit"
  expect broken_by_edit(:counter, ticket => { ticket.worksheet.limit = 500 }) is none
  expect broken_by_edit(:mechanic, ticket => { ticket.worksheet.limit = 500 }) == rule
  expect broken_by_edit(:mechanic, ticket => { ticket.details.customer = "Bo" }) == rule
  expect broken_by_edit(:mechanic, ticket => {
    ticket.handed_back = Moment.epoch()
    ticket.end_wait()
  }) == rule

  expect broken_rule(:mechanic, db => {
    db.tickets.insert(2, sample_ticket())
    record(edit db, 2)
  }) == rule

  expect broken_rule(:mechanic, db => db.phones.put(1, access.sealed("555-0100"))) == rule
}

test "only a mechanic can change a repair" {
  rule = "only a mechanic can change a repair"
  expect broken_by_edit(:mechanic, ticket => { ticket.worksheet.repairs[1].price = 1 }) is none
  expect broken_by_edit(:counter, ticket => { ticket.worksheet.repairs[1].price = 1 }) == rule
  expect broken_by_edit(:counter, ticket => ticket.worksheet.repairs.swap(1, 2)) == rule
}

test "nobody starts a repair that isn't approved" {
  begun = each(Progress.started, Progress.done)
  expect broken_by_edit(:owner, ticket => { ticket.worksheet.repairs[0].progress = begun }) is none
  expect broken_by_edit(:owner, ticket => { ticket.worksheet.repairs[2].progress = begun })
    == "nobody starts a repair that isn't approved"
}

test "only the counter can record an answer" {
  answer = each(Answer.yes(90, ""), Answer.no)
  expect broken_by_edit(:counter, ticket => { ticket.worksheet.repairs[1].answer = answer }) is none
  expect broken_by_edit(:mechanic, ticket => { ticket.worksheet.repairs[1].answer = answer })
    == "only the counter can record an answer"
}

test "a yes is for the price and the words that the repair had when it was given" {
  rule = "a yes is for the price and the words that the repair had when it was given"
  expect broken_by_edit(:owner, ticket => { ticket.worksheet.repairs[1].answer = :yes(91, "") })
    == rule
  expect broken_by_edit(:owner, ticket => {
    ticket.worksheet.repairs[1] = found("Wheel", 91, :yes(91, ""))
  }) == rule

  expect broken_by_edit(:owner, ticket => { ticket.worksheet.repairs[1].answer = :yes(90, "Used") })
    == rule
}

fn booked(title: Str, price: Amount) -> Repair {
  Repair { ..found(title, price, :yes(price, "")), is_booked: true }
}

test "the counter adds only a booked job, last, with a yes to its own price and words" {
  rule = "only a mechanic can change a repair"
  rack = booked("Rack", 30)
  expect broken_by_edit(:counter, ticket => ticket.worksheet.repairs.push(rack)) is none
  expect broken_by_edit(:mechanic, ticket => ticket.worksheet.repairs.push(rack))
    == "only the counter can record an answer"
  expect broken_by_edit(:counter, ticket => ticket.worksheet.repairs.insert(0, rack)) == rule
  expect broken_by_edit(:counter, ticket => {
    ticket.worksheet.repairs.push(rack)
    ticket.worksheet.repairs[1].answer = :yes(90, "")
  }) == rule

  for other in [
    Repair { ..rack, is_booked: false },
    Repair { ..rack, answer: :not_asked },
    Repair { ..rack, answer: :yes(31, "") },
    Repair { ..rack, note: "Used" },
    Repair { ..rack, progress: :done },
    Repair { ..rack, is_stopped_part_way: true },
    Repair { ..booked("Rack", 0), waived_price: 30 },
  ] {
    expect broken_by_edit(:counter, ticket => ticket.worksheet.repairs.push(other)) == rule
  }
}

test "only a booking labels a repair as booked, and the label stays" {
  rule = "only a booking labels a repair as booked, and the label stays"
  expect broken_from(booked("Chain", 60), sheet => { sheet.repairs[0].answer = :no }) is none
  expect broken_from(booked("Chain", 60), sheet => { sheet.repairs[0].is_booked = false }) == rule
  expect broken_from(found("Chain", 60), sheet => { sheet.repairs[0].is_booked = true }) == rule
  expect broken_by_edit(:mechanic, ticket => {
    ticket.worksheet.repairs.push(Repair { ..found("Rack", 30), is_booked: true })
  }) == rule
}

fn given(title: Str, last_price: Amount) -> Repair {
  Repair { ..found(title, 0), waived_price: last_price }
}

test "a repair goes on the house at its last price, with no other change, and stays there" {
  rule = "a repair goes on the house at its last price, with no other change, and stays there"
  (chain, gift) = (found("Chain", 60), given("Chain", 60))
  expect broken_by_edit(:mechanic, ticket => { ticket.worksheet.repairs[0] = gift }) is none
  expect broken_by_edit(:counter, ticket => { ticket.worksheet.repairs[0] = gift })
    == "only a mechanic can change a repair"
  expect broken_from(chain, sheet => { sheet.repairs[0] = given("Chain", 61) }) == rule
  expect broken_from(found("Chain", 0), sheet => { sheet.repairs[0] = given("Chain", 0) }) == rule
  expect broken_from(chain, sheet => sheet.repairs.push(given("Rack", 30))) == rule
  expect broken_from(chain, sheet => { sheet.repairs[0] = Repair { ..gift, answer: :no } }) == rule
  for wheel in [found("Wheel", 89), found("Wheel", 90, :no), given("Wheel", 90)] {
    expect broken_from(chain, sheet => { (sheet.repairs[0], sheet.repairs[1]) = (gift, wheel) })
      == rule
  }

  expect broken_from(gift, sheet => { sheet.repairs[0].title = "Belt" }) is none
  expect broken_from(gift, sheet => { _ = sheet.repairs.remove(0) }) is none
  for other in [found("Chain", 0), found("Chain", 60), given("Chain", 59)] {
    expect broken_from(gift, sheet => { sheet.repairs[0] = other }) == rule
  }
}

test "an answer stays with the repair that it was given for" {
  rule = "an answer stays with the repair that it was given for"
  expect broken_by_edit(:owner, ticket => { _ = ticket.worksheet.repairs.remove(2) }) is none
  expect broken_by_edit(:owner, ticket => { _ = ticket.worksheet.repairs.remove(3) }) == rule
  expect broken_by_edit(:owner, ticket => { ticket.worksheet.repairs[3].title = "Fork" }) == rule
  expect broken_by_edit(:owner, ticket => { ticket.worksheet.repairs[3].answer = :not_asked })
    == rule
}

test "a finished repair's price never goes up" {
  expect broken_by_edit(:owner, ticket => { ticket.worksheet.repairs[4].price = 9 }) is none
  expect broken_by_edit(:owner, ticket => { ticket.worksheet.repairs[4].price = 11 })
    == "a finished repair's price never goes up"
}

test "a repair that has begun isn't renamed, removed or given another answer" {
  rule = "a repair that has begun isn't renamed, removed or given another answer"
  expect broken_by_edit(:owner, ticket => { ticket.worksheet.repairs[4].note = "Torn." }) is none
  expect broken_by_edit(:owner, ticket => { ticket.worksheet.repairs[4].title = "Tire" }) == rule
  expect broken_by_edit(:owner, ticket => { _ = ticket.worksheet.repairs.remove(4) }) == rule
  expect broken_by_edit(:owner, ticket => { ticket.worksheet.repairs[4].answer = :yes(10, "") })
    == rule
}

test "work under the limit doesn't go on at a higher price below an unanswered repair" {
  rule = "work under the limit doesn't go on at a higher price below an unanswered repair"
  expect broken_by_edit(:owner, ticket => {
    ticket.worksheet.repairs[0] = found("Chain", 90, progress: :started)
  }) is none

  expect broken_by_edit(:owner, ticket => {
    ticket.worksheet.repairs[0].progress = :started
    ticket.worksheet.repairs.swap(0, 1)
  }) is none

  expect broken_by_edit(:owner, ticket => {
    ticket.worksheet.repairs[0] = found("Chain", 61, progress: :started)
    ticket.worksheet.repairs.swap(0, 1)
  }) == rule
}

// The sample, with this in place of its chain.
fn state_with(chain: Repair) -> State {
  var sample = sample_state()
  _ = sample.tickets.update(1, ticket => { ticket.worksheet.repairs[0] = chain })
  sample
}

// The rule that an owner's edit of that sample breaks.
fn broken_from(chain: Repair, make_edit: fn(edit Worksheet)) -> Text? {
  broken_since(state_with(chain), :owner, db => {
    _ = db.tickets.update(1, ticket => make_edit(edit ticket.worksheet))
    record(edit db, 1)
  })
}

fn stopped(title: Str, price: Amount) -> Repair {
  Repair { ..found(title, price), is_stopped_part_way: true }
}

test "work that an edit stops is marked" {
  rule = "work that an edit stops is marked"
  chain = found("Chain", 60, progress: :started)
  expect broken_from(chain, sheet => { sheet.repairs[0].progress = :not_started }) is none
  expect broken_from(chain, sheet => { sheet.repairs[0] = stopped("Chain", 140) }) is none
  expect broken_from(chain, sheet => { sheet.repairs[0] = found("Chain", 140) }) == rule
  expect broken_from(chain, sheet => {
    sheet.repairs[0] = Repair { ..found("Chain", 60), note: "Used" }
  }) == rule
}

test "a finished repair keeps the words of its yes" {
  chain = found("Chain", 60, :yes(60, ""), :done)
  expect broken_from(chain, sheet => { sheet.repairs[0].price = 50 }) is none
  expect broken_from(chain, sheet => {
    sheet.repairs[0] = Repair { ..stopped("Chain", 60), note: "Used", answer: chain.answer }
  }) == "a finished repair keeps the words of its yes"
}

test "a repair that's stopped part-way isn't renamed or removed" {
  rule = "a repair that's stopped part-way isn't renamed or removed"
  chain = stopped("Chain", 60)
  expect broken_from(chain, sheet => { sheet.repairs[0].price = 70 }) is none
  expect broken_from(chain, sheet => { sheet.repairs[0].title = "Belt" }) == rule
  expect broken_from(chain, sheet => { _ = sheet.repairs.remove(0) }) == rule
}

test "a mark stays until its repair is begun again or put back together" {
  rule = "a mark stays until its repair is begun again or put back together"
  chain = stopped("Chain", 60)
  expect broken_from(chain, sheet => { sheet.repairs[0] = found("Chain", 60) }) == rule
  expect broken_from(chain, sheet => { sheet.repairs[0] = found("Chain", 60, progress: :started) })
    is none

  role = each(Role.mechanic, Role.counter)
  broken = broken_since(state_with(chain), role, db => {
    db.tickets.put(1, sample_ticket())
    db.history.insert((1, 1), Entry {
      at: Moment.epoch(),
      user_id: "me",
      events: [:put_back_together("Chain")],
    })
  })

  expect if role is :mechanic {
    broken is none
  } else {
    broken == "only a mechanic can change a repair"
  }
}

// The rule that's broken if this ticket, with nothing to ask, gains or loses "Nothing else found".
fn broken_by_finding_nothing(role: Role, repairs: List<Repair>, was_recorded: Bool) -> Text? {
  var before = sample_state()
  before.tickets.put(1, Ticket {
    ..sample_ticket(),
    worksheet: Worksheet { limit: 100, repairs },
    waiting_since: none,
    has_found_nothing_else: was_recorded,
  })

  broken_since(before, role, db => {
    _ = db.tickets.update(1, ticket => { ticket.has_found_nothing_else = not was_recorded })
    record(edit db, 1)
  })
}

test "only a mechanic finds nothing else, on a bicycle that's still to look over, and that stands" {
  rule =
    "only a mechanic finds nothing else, on a bicycle that's still to look over, and that stands"
  expect broken_by_finding_nothing(each(:mechanic, :owner), [], false) is none
  expect broken_by_finding_nothing(:mechanic, [booked("Chain", 60)], false) is none
  expect broken_by_finding_nothing(:counter, [], false) == rule
  expect broken_by_finding_nothing(:owner, [found("Chain", 60)], false) == rule
  expect broken_by_finding_nothing(:owner, [], true) == rule
  expect broken_rule(:owner, db => {
    db.tickets.insert(2, Ticket { ..sample_ticket(), has_found_nothing_else: true })
    record(edit db, 2)
  }) == rule
}

test "a customer is on the call list just when a repair is unanswered" {
  rule = "a customer is on the call list just when a repair is unanswered"
  expect broken_by_edit(:owner, ticket => { ticket.waiting_since = none }) == rule
  expect broken_by_edit(:owner, ticket => { ticket.handed_back = Moment.epoch() }) == rule
  expect broken_by_edit(:owner, ticket => {
    ticket.worksheet.limit = 500
    ticket.worksheet.repairs[5].answer = :no
  }) == rule
}

test "every ticket has a phone number" {
  expect broken_rule(:owner, db => db.phones.remove(9)) == "every ticket has a phone number"
  expect broken_rule(:owner, db => {
    db.tickets.insert(2, Ticket {
      ..sample_ticket(),
      worksheet: Worksheet { limit: 0 },
      waiting_since: none,
    })

    record(edit db, 2)
  }) == "every ticket has a phone number"
}

test "no two of a ticket's repairs have the same id" {
  expect broken_by_edit(:owner, ticket => { ticket.worksheet.repairs[2].id = "Wheel" })
    == "no two of a ticket's repairs have the same id"
}

// ## The `where` on a Repair and on a Worksheet
// An edit that breaks one panics, which ends its request before anything is saved.

fn is_stopped(make_edit: concurrent fn(edit Worksheet)) -> Bool {
  sim.allow_panics(1)
  tasks.isolated(() => {
    var sheet = sample_ticket().worksheet
    make_edit(edit sheet)
  }) catch _ {
    return true
  }

  false
}

test "work that has begun without a call stays within the limit" {
  expect not is_stopped(sheet => { sheet.limit = 10 })
  expect is_stopped(sheet => { sheet.limit = 9.99 })
  expect not is_stopped(sheet => { sheet.repairs[4].price = 100 })
  expect is_stopped(sheet => { sheet.repairs[4].price = 100.01 })
  expect not is_stopped(sheet => { sheet.repairs[1].progress = :started })
  expect is_stopped(sheet => {
    for at in [0, 1] { sheet.repairs[at].progress = :started }
  })
}

test "work that has begun after a call stays within the yes" {
  expect not is_stopped(sheet => { sheet.repairs[4].answer = :yes(10, "") })
  answer = each(Answer.yes(9.99, ""), Answer.yes(10, "Used"), Answer.no, Answer.undecided)
  expect is_stopped(sheet => { sheet.repairs[4].answer = answer })
  expect is_stopped(sheet => { sheet.repairs[3].progress = :started })
}

test "work that has begun isn't also stopped part-way" {
  expect not is_stopped(sheet => { sheet.repairs[0].is_stopped_part_way = true })
  expect is_stopped(sheet => { sheet.repairs[4].is_stopped_part_way = true })
}

test "a repair that's on the house costs nothing" {
  expect not is_stopped(sheet => { sheet.repairs[0] = given("Chain", 60) })
  expect is_stopped(sheet => { sheet.repairs[0].waived_price = 60 })
}
