// Stops a press once if a colleague has changed what it decides, since the page can't tell what has
// been read. The mutation is still called, and is refused. If the page failed by itself, the second
// half of a double click would count as another press.
import calls { CallError, Seen }
import ../../share/repair { Repair }
import ../../src/account
import ../../src/history { Event, ShownEntry }

fn is_warning(refusal: CallError) -> Bool { refusal.code == "changed_elsewhere" }

// For the call and the hand-back. It goes by the ticket's history, which has even the changes that
// the page never drew. An event may come to matter later, as when its repair is answered.
pub helper on_ticket<T: Owned + Copy + Equal>(
  shown: T,
  entries: List<ShownEntry>,
  matters: fn(Event) -> Bool,
) {
  // What was there from the start, or has been warned of.
  var known_value = shown
  var known_entries = Set.of(entries.map(entry => entry.position))

  live news = entries.filter(entry => {
    not @known_entries.has(entry.position) and entry.events.any(event => matters(event))
  })

  // Only a task sees what came with the refusal, since a handler keeps the arguments it began with.
  task catch_up {
    @known_value = shown
    for entry in copy @news { @known_entries.add(entry.position) }
  }

  pub fn make(send: fn(Seen<T?>) fails CallError) {
    // allow(unchecked-edit): no refresh changes the known value.
    await send(Seen.of(if @news.is_empty() { some(@known_value) } else { none })) catch refusal {
      if is_warning(refusal) { catch_up.restart() }
      fail refusal
    }
  }
}

// `answered` has the names of the repairs that the call is answering.
pub fn stops_a_call(event: Event, answered: [Text]) -> Bool {
  match event {
    :reworded(title, _, _) | :explained(title) => answered.has(title)
    :progressed(_, _, _) | :put_back_together(_) => false
    else => changes_worksheet(event)
  }
}

pub fn changes_worksheet(event: Event) -> Bool {
  match event {
    :found(_, _) | :booked(_, _, _) | :removed(_) | :moved(_, _) => true
    :renamed(_, _) | :reworded(_, _, _) | :explained(_) => true
    :repriced(_, _, _) | :put_on_the_house(_, _) => true
    :progressed(_, _, _) | :put_back_together(_) => true
    :answered(_, _, _) | :limit_changed(_, _) => true
    :checked_in(_) | :corrected | :found_nothing_else | :handed_back(_) => false
    :attempted(_) | :noted(_) => false
  }
}

// For a mechanic's buttons. Stet's helper knows their own changes from a colleague's, but takes
// whatever comes with a sign-in for theirs.
pub helper on_repair(shown: Repair) {
  // The repair as they last saw it, if it changed while they were signed out.
  var outdated: Repair? = none
  live decision = calls.deciding_on(@outdated else shown)

  task watch_sign_ins {
    loop {
      await until Server.session_ended
      before = copy shown
      await until not Server.session_ended and Server.account.sign_in.pending.is_empty()
      if @outdated is none and shown != before { @outdated = before }
    }
  }

  pub fn make(send: fn(Seen<Repair>) fails CallError) {
    await send(@decision.seen) catch refusal {
      if is_warning(refusal) { @outdated = none }
      fail refusal
    }

    @outdated = none
  }
}
