// Stops a press once if a colleague has changed what it decides, since the page can't tell what has
// been read. The mutation is still called, and is refused. If the page failed by itself, the second
// half of a double click would count as another press.
import calls { CallError, Seen }
import ../../share/call { Quote, Reply, quote }
import ../../share/repair { Repair }
import ../../share/worksheet { Worksheet }
import ../../src/account
import ../../src/history { Event, ShownEntry }

fn is_warning(refusal: CallError) -> Bool { refusal.code == "changed_elsewhere" }

// ## The call

// This is everything that stops a call.
//
// The server catches what's still different when the press arrives, even if the page hasn't heard:
// - `quote` has the limit, and each repair's name, price, place and answer. The page sends it as it
//   was when the screen opened, or last warned, and `callbacks.record` compares it with the ticket.
// - Each Reply has the name, the price and the words that it was ticked for. `Call.applied_to`
//   refuses one whose repair now differs, has gone or has begun.
//
// Only the page can catch the rest, which `stops_a_call` finds in the ticket's history:
// - A change that has been taken back, which leaves the quote as it was.
// - Words that changed before their answer was ticked, so that the Reply has the new ones.
pub helper on_call(saved: Worksheet, entries: List<ShownEntry>, replies: List<Reply>) {
  live decision = on_ticket(quote(saved), entries, event => stops_a_call(event, replies))

  pub fn make(send: fn(Seen<Quote?>) fails CallError) { await @decision.make(send) }
}

// The history has a repair's name, and not its id, so new words are matched to a reply by name.
// That misses nothing, since a ticket's names differ, and a renaming stops the call by itself.
fn stops_a_call(event: Event, replies: [Reply]) -> Bool {
  match event {
    :reworded(title, _, _) | :explained(title) => replies.any(reply => reply.title == title)
    :progressed(_, _, _) | :put_back_together(_) => false
    else => changes_worksheet(event)
  }
}

// ## The hand-back

// The server compares the whole worksheet, and the page adds any change that has been taken back.
pub helper on_hand_back(saved: Worksheet, entries: List<ShownEntry>) {
  live decision = on_ticket(saved, entries, changes_worksheet)

  pub fn make(send: fn(Seen<Worksheet?>) fails CallError) { await @decision.make(send) }
}

fn changes_worksheet(event: Event) -> Bool {
  match event {
    :found(_, _) | :booked(_, _, _) | :removed(_) | :moved(_, _) => true
    :renamed(_, _) | :reworded(_, _, _) | :explained(_) => true
    :repriced(_, _, _) | :put_on_the_house(_, _) => true
    :progressed(_, _, _) | :put_back_together(_) => true
    :answered(_, _, _) | :limit_changed(_, _) => true
    :checked_in(_) | :corrected | :found_nothing_else | :handed_back(_) => false
    :attempted(_) | :noted(_) => false
  }
}

// ## What those two share

// This goes by the ticket's history, which has even the changes that the page never drew. If that
// has news, it sends none, which the server refuses. An event may come to matter later, as when its
// repair is answered.
helper on_ticket<T: Owned + Copy + Equal>(
  shown: T,
  entries: List<ShownEntry>,
  matters: fn(Event) -> Bool,
) {
  // What was there from the start, or has been warned of.
  var known_value = shown
  var known_entries = Set.of(entries.map(entry => entry.position))

  live news = entries.filter(entry => {
    not @known_entries.has(entry.position) and entry.events.any(event => matters(event))
  })

  // Only a task sees what came with the refusal, since a handler keeps the arguments it began with.
  task catch_up {
    @known_value = shown
    for entry in copy @news { @known_entries.add(entry.position) }
  }

  pub fn make(send: fn(Seen<T?>) fails CallError) {
    // allow(unchecked-edit): no refresh changes the known value.
    await send(Seen.of(if @news.is_empty() { some(@known_value) } else { none })) catch refusal {
      if is_warning(refusal) { catch_up.restart() }
      fail refusal
    }
  }
}

// ## A mechanic's buttons

// Stet's helper knows their own changes from a colleague's, but takes whatever comes with a sign-in
// for theirs.
pub helper on_repair(shown: Repair) {
  // The repair as they last saw it, if it changed while they were signed out.
  var outdated: Repair? = none
  live decision = calls.deciding_on(@outdated else shown)

  task watch_sign_ins {
    loop {
      await until Server.session_ended
      before = copy shown
      await until not Server.session_ended and Server.account.sign_in.pending.is_empty()
      if @outdated is none and shown != before { @outdated = before }
    }
  }

  pub fn make(send: fn(Seen<Repair>) fails CallError) {
    await send(@decision.seen) catch refusal {
      if is_warning(refusal) { @outdated = none }
      fail refusal
    }

    @outdated = none
  }
}
