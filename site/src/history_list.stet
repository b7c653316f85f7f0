// A ticket's history, in words.
import widgets/relative_time { RelativeTime }
import ../../src/history { Event, ShownEntry }
import ./parts { dollars, quoted }

pub view HistoryList(entries: List<ShownEntry>) {
  <section class="history">
    <h2>"History"</h2>
    <ol>
      for entry in entries {
        <li>
          for i, event in entry.events key i { <p>{describe(event)}</p> }
          <small class="muted">"{entry.by}, " <RelativeTime at={entry.at} is_past={true}/></small>
        </li>
      }
    </ol>
  </section>
}

fn describe(event: Event) -> Text {
  match event {
    :checked_in(limit) => "Checked in with a limit of {dollars(limit)}"
    :corrected => "Edited the details"
    :booked(title, price, "") => "Booked “{title}” at {dollars(price)}"
    :booked(title, price, words) =>
      "Booked “{title}” at {dollars(price)}, with the words {quoted(words)}"
    :found(title, price) => "Found “{title}”, {dollars(price)}"
    :found_nothing_else => "Nothing else found"
    :renamed(from, to) => "Renamed “{from}” to “{to}”"
    :explained(title) => "Edited the note on “{title}”"
    :reworded(title, from, to) =>
      "Changed the words for “{title}” from {quoted(from)} to {quoted(to)}"
    :repriced(title, from, to) => "Repriced “{title}” from {dollars(from)} to {dollars(to)}"
    :put_on_the_house(title, last_price) =>
      "Put “{title}” on the house, waiving {dollars(last_price)}"
    :moved(title, place) => "Moved “{title}” to number {place} on the list"
    :removed(title) => "Removed “{title}”"
    :progressed(title, _, :done) => "Finished “{title}”"
    :progressed(title, :done, _) => "Reopened “{title}”"
    :progressed(title, _, :started) => "Started “{title}”"
    :progressed(title, _, :not_started) => "Stopped work on “{title}”"
    :put_back_together(title) => "Put back together: “{title}”"
    :attempted(:dialing) => "Started a call"
    :attempted(:no_answer) => "Called, and got no answer"
    :attempted(:left_message) => "Called, and left a message"
    :answered(title, price, :yes) => "Customer said yes to “{title}” at {dollars(price)}"
    :answered(title, price, :no) => "Customer said no to “{title}” at {dollars(price)}"
    :answered(title, price, :undecided) => "Customer is undecided on “{title}” at {dollars(price)}"
    :limit_changed(from, to) => "Limit changed from {dollars(from)} to {dollars(to)}"
    :noted(remark) => "Note: {remark}"
    :handed_back(bill) => "Handed back, with a bill for {dollars(bill)}"
  }
}
