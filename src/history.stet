// Each ticket's history, which settles who agreed to what, and when.
import server/backend { Tx, User }
import ../share/call { Verdict }
import ../share/money { Amount, Money }
import ../share/repair { Progress }
import ./access
import ./account
import ./state { State }
import ./ticket { Reach, Ticket }

// An event has the titles and prices of its moment, since a repair may be changed or removed later.
pub type Event =
  | checked_in(limit: Amount)
  | corrected
  | found(title: Text, price: Amount)
  | renamed(from: Text, to: Text)
  | explained(title: Text)  // Only in entries from before `reworded`, which keeps the words.
  | reworded(title: Text, from: Text, to: Text)
  | repriced(title: Text, from: Amount, to: Amount)
  | moved(title: Text, place: Int)
  | removed(title: Text)
  | progressed(title: Text, from: Progress, to: Progress)
  | put_back_together(title: Text)
  | attempted(Reach)
  | answered(title: Text, price: Amount, verdict: Verdict)
  | limit_changed(from: Amount, to: Amount)
  | noted(Text)
  | handed_back(bill: Money)
  | found_nothing_else
  | booked(title: Text, price: Amount, note: Text)
  | put_on_the_house(title: Text, last_price: Amount)

pub data Entry { at: Moment, user_id: Text, events: List<Event> }

// Every mutation saves its ticket through this, along with what happened. That also puts the
// customer on the call list, or takes them off it.
pub fn save(edit db: State, tx: Tx, number: Int, take ticket: Ticket, take events: List<Event>) {
  if not ticket.needs_call() {
    ticket.end_wait()
  } else if ticket.waiting_since is none {
    ticket.waiting_since = tx.now
  }

  db.tickets.put(number, ticket)
  position = db.history.count_under(number)
  db.history.insert((number, position), Entry { at: tx.now, user_id: tx.user_id, events })
}

// What a change added to a ticket's history, for claims.
pub spec fn added(before: State, after: State, number: Int) -> List<Event>? {
  after.history.row((number, before.history.count_under(number)))?.events
}

pub data ShownEntry { key position: Int, at: Moment, by: Text, events: List<Event> }

// The newest entry is first.
export query of_ticket(user: User, db: State, number: Int) -> List<ShownEntry> {
  var shown = List<ShownEntry>()
  for position, entry in reverse access.history(db, user, number) {
    by = account.name_of(db, entry.user_id)
    shown.push(ShownEntry { position, at: entry.at, by, events: entry.events })
  }

  shown
}
