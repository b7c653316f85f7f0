// Suggests a repair's name and price from the work that the shop has finished lately.
import text_search
import server/backend { User }
import ../share/money { Amount }
import ../share/repair { Title }
import ./access
import ./state { State }
import ./titles

pub data Suggestion { title: Text, price: Amount }

const tickets_to_search = 300
const most_suggestions = 6

// Each repair is suggested once, with its price on the newest ticket, or its last price if it was
// on the house. `typed` is none for text that can't be part of a name, since it's blank or too
// long.
export query suggest(user: User, db: State, typed: Title?) -> List<Suggestion> {
  part = typed else return []
  var by_name = Map<Text, Suggestion>()
  for ticket in access.newest_tickets(db, user, tickets_to_search) {
    for repair in ticket.worksheet.repairs {
      if repair.progress is not :done or not text_search.contains(repair.title, part) { continue }
      suggestion = Suggestion { title: repair.title, price: repair.waived_price else repair.price }
      _ = by_name.get_or_insert(titles.key(repair.title), suggestion)
      if by_name.size == most_suggestions { return by_name.values() }
    }
  }

  by_name.values()
}
