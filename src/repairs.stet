// The mechanics' mutations. bench.stet has what each does to a worksheet.
import calls { Edit, Seen }
import server/backend { Tx, User }
import ../share/repair { Progress, Repair, Terms }
import ../share/worksheet { Worksheet }
import ./access
import ./bench
import ./history { Event }
import ./state { State }
import ./fairness

// `above` is the id of the repair that this one matters more than, or none to put it last.
export mutation add(
  user: User,
  edit db: State,
  edit tx: Tx,
  number: Int,
  finding: Terms,
  above: Text?,
) {
  claim if succeeds {
    db.tickets.row(number) is some(now) and any repair in now.worksheet.repairs {
      repair.title == finding.title
        and repair.price == finding.price
        and repair.can_be_renamed_or_removed()
        and not repair.is_booked
    }
  }

  claim if succeeds and repairs_of(old db, number) is some(was) {
    repairs_of(db, number) is some(now) and any at, added in now {
      added.title == finding.title and now.without(at) == was and now.get(at + 1)?.id == above
    }
  }

  var ticket = access.ticket_to_change(db, user, number, :repairs)
  Terms { title, price, note } = finding
  spec before = ticket.worksheet
  bench.add(edit ticket.worksheet, Repair { id: tx.new_id(), title, price, note }, above)
  proof fairness.an_addition_is_fair(before, ticket.worksheet, bench.place_above(before, above))
  history.save(edit db, tx, number, ticket, [:found(title, price)])
}

export mutation revise(
  user: User,
  edit db: State,
  edit tx: Tx,
  number: Int,
  id: Text,
  change: Edit<Terms>,
) -> Terms {
  claim if succeeds {
    db.tickets.row(number) is some(now) and any repair in now.worksheet.repairs {
      repair.id == id
        and repair.title == result.title
        and repair.price == result.price
        and repair.note == result.note
    }
  }

  var ticket = access.ticket_to_change(db, user, number, :repairs)
  at = bench.position(ticket.worksheet, id)
  was = copy ticket.worksheet.repairs[at]
  terms = change.over(was.terms())
  spec before = ticket.worksheet
  bench.rename(edit ticket.worksheet, id, terms.title)
  bench.set_words(edit ticket.worksheet, id, terms.note)
  bench.set_price(edit ticket.worksheet, id, terms.price)
  proof fairness.an_edit_is_fair(before, ticket.worksheet, at)

  events = differences(was, ticket.worksheet.repairs[at])
  if not events.is_empty() { history.save(edit db, tx, number, ticket, events) }
  terms
}

fn differences(was: Repair, now: Repair) -> List<Event> {
  var events = List<Event>()
  if now.title != was.title { events.push(:renamed(was.title, now.title)) }
  if now.note != was.note { events.push(:reworded(now.title, was.note, now.note)) }
  if now.price != was.price { events.push(:repriced(now.title, was.price, now.price)) }
  if now.progress != was.progress {
    events.push(:progressed(now.title, was.progress, now.progress))
  }

  events
}

// `above` is as for `add`.
export mutation move(user: User, edit db: State, edit tx: Tx, number: Int, id: Text, above: Text?) {
  claim if succeeds and old db.tickets.row(number) is some(was) {
    db.tickets.row(number)?.worksheet == was.worksheet.moved(id, above)
  }

  var ticket = access.ticket_to_change(db, user, number, :repairs)
  if above == id { fail calls.invalid("A repair can't be moved above itself.") }
  proof fairness.a_move_is_fair(ticket.worksheet, id, above)
  ticket.worksheet = ticket.worksheet.moved(id, above)
    else fail calls.not_found("Someone has just removed one of those repairs.")
  at = bench.position(ticket.worksheet, id)
  title = copy ticket.worksheet.repairs[at].title
  history.save(edit db, tx, number, ticket, [:moved(title, at + 1)])
}

export mutation remove(user: User, edit db: State, edit tx: Tx, number: Int, seen: Seen<Repair>) {
  // It removes the repair that the mechanic saw, and no other.
  claim if succeeds and repairs_of(old db, number) is some(was) {
    any at, repair in was {
      repair == seen.value and repairs_of(db, number) == was.without(at)
    }
  }

  var ticket = access.ticket_to_change(db, user, number, :repairs)
  repair = unchanged(ticket.worksheet, seen)
  spec before = ticket.worksheet
  bench.remove(edit ticket.worksheet, repair.id)
  proof fairness.a_removal_is_fair(before, ticket.worksheet, bench.position(before, repair.id))
  history.save(edit db, tx, number, ticket, [:removed(repair.title)])
}

export mutation set_progress(
  user: User,
  edit db: State,
  edit tx: Tx,
  number: Int,
  seen: Seen<Repair>,
  progress: Progress,
) {
  // It marks the repair that the mechanic saw, at the price that they saw, and no other.
  claim if succeeds and repairs_of(old db, number) is some(was) {
    any at, repair in was {
      repair == seen.value
        and repairs_of(db, number) == was.with_item_at(at, Repair {
          ..repair,
          progress,
          is_stopped_part_way: repair.is_stopped_part_way and progress is :not_started,
        })
    }
  }

  var ticket = access.ticket_to_change(db, user, number, :repairs)
  repair = unchanged(ticket.worksheet, seen)
  if repair.progress == progress { return }
  spec before = ticket.worksheet
  bench.set_progress(edit ticket.worksheet, repair.id, progress)
  proof fairness.an_edit_is_fair(before, ticket.worksheet, bench.position(before, repair.id))
  history.save(edit db, tx, number, ticket, [:progressed(repair.title, repair.progress, progress)])
}

export mutation put_on_the_house(
  user: User,
  edit db: State,
  edit tx: Tx,
  number: Int,
  seen: Seen<Repair>,
) {
  claim succeeds
    == (access.open_to(old db, user, number, :repairs) is some(was)
      and was.worksheet.repairs.has(seen.value)
      and seen.value.price > 0)

  // It waives the price that the mechanic saw, changes no other repair, and records that price.
  claim if succeeds and repairs_of(old db, number) is some(was) {
    any at, repair in was {
      repair == seen.value
        and repairs_of(db, number)
          == was.with_item_at(at, Repair { ..repair, price: 0, waived_price: repair.price })
    }
  }

  claim if succeeds {
    history.added(old db, db, number) is some([:put_on_the_house(title, last_price)])
      and title == seen.value.title
      and last_price == seen.value.price
  }

  var ticket = access.ticket_to_change(db, user, number, :repairs)
  repair = unchanged(ticket.worksheet, seen)
  spec before = ticket.worksheet
  bench.put_on_the_house(edit ticket.worksheet, repair.id)
  proof fairness.an_edit_is_fair(before, ticket.worksheet, bench.position(before, repair.id))
  history.save(edit db, tx, number, ticket, [:put_on_the_house(repair.title, repair.price)])
}

// `seen` leaves out the customer's answer.
export mutation put_back_together(
  user: User,
  edit db: State,
  edit tx: Tx,
  number: Int,
  seen: Seen<Repair>,
) {
  // It takes the mark off the repair that the mechanic saw, changes no other, and records that.
  claim if succeeds and repairs_of(old db, number) is some(was) {
    any at, repair in was {
      repair.id == seen.value.id
        and repairs_of(db, number)
          == was.with_item_at(at, Repair { ..repair, is_stopped_part_way: false })
        and history.added(old db, db, number) is some([:put_back_together(title)])
        and title == repair.title
    }
  }

  var ticket = access.ticket_to_change(db, user, number, :repairs)
  at = bench.position(ticket.worksheet, seen.value.id)
  repair = copy ticket.worksheet.repairs[at]
  seen.check_unchanged(repair.apart_from_answer())
  spec before = ticket.worksheet
  bench.put_back_together(edit ticket.worksheet, repair.id)
  proof fairness.an_edit_is_fair(before, ticket.worksheet, at)
  history.save(edit db, tx, number, ticket, [:put_back_together(repair.title)])
}

export mutation find_nothing_else(user: User, edit db: State, edit tx: Tx, number: Int) {
  claim succeeds == (access.open_to(old db, user, number, :repairs)?.stage() is some(:to_inspect))

  // It leaves the repairs and the limit as they were, and goes in the history.
  claim if succeeds and old db.tickets.row(number) is some(was) {
    db.tickets.row(number) is some(now)
      and now.has_found_nothing_else
      and now.worksheet == was.worksheet
      and history.added(old db, db, number) is some([:found_nothing_else])
  }

  var ticket = access.ticket_to_change(db, user, number, :repairs)
  if ticket.is_looked_over() {
    fail calls.invalid("That bicycle has already been looked over.")
  }

  ticket.has_found_nothing_else = true
  history.save(edit db, tx, number, ticket, [:found_nothing_else])
}

// Returns the saved repair, if it's still as the mechanic saw it.
fn unchanged(sheet: Worksheet, seen: Seen<Repair>) -> Repair {
  repair = sheet.repairs[bench.position(sheet, seen.value.id)]
  seen.check_unchanged(repair)
  repair
}

spec fn repairs_of(db: State, number: Int) -> [Repair]? {
  db.tickets.row(number)?.worksheet.repairs
}
