// What a mechanic can do to a worksheet, and why they may be refused.
import calls
import unicode
import ../share/money { Amount }
import ../share/repair { Note, Progress, Repair, Title, covers }
import ../share/worksheet { Standing, Worksheet, max_repairs }

// Puts the repair just above the one whose id is `above`, or last if that's none.
pub fn add(edit sheet: Worksheet, take repair: Repair, above: Str?) {
  if sheet.repairs.size >= max_repairs {
    fail calls.invalid("A ticket can't have more than {max_repairs} repairs.")
  }

  check_title_is_free(sheet.repairs, repair.title)
  at = place_above(sheet, above)
  sheet.repairs.insert(at, repair)
}

pub fn remove(edit sheet: Worksheet, id: Str) {
  at = position(sheet, id)
  if sheet.repairs[at].has_begun() { fail calls.invalid("Work on that repair has begun.") }
  if sheet.repairs[at].answer is not :not_asked {
    fail calls.invalid("The customer has answered that one. Ask the counter to record a no.")
  }

  _ = sheet.repairs.remove(at)
}

pub fn describe(edit sheet: Worksheet, id: Str, title: Title, note: Note) {
  at = position(sheet, id)
  if title != sheet.repairs[at].title and sheet.repairs[at].is_settled() {
    fail calls.invalid("A repair keeps its name once it's answered or begun.", field: "title")
  }

  check_title_is_free(sheet.repairs.filter(other => other.id != id), title)
  sheet.repairs[at] = Repair { ..sheet.repairs[at], title, note }
}

// If work is under way, it goes on at a higher price only if it could have started at that price.
pub fn set_price(edit sheet: Worksheet, id: Str, price: Amount) {
  // A new price never changes the limit or an answer, so a yes can't grow with it.
  claim sheet.limit == old sheet.limit and sheet.repairs.size == old sheet.repairs.size
  claim every i, was in old sheet.repairs { sheet.repairs[i].answer == was.answer }

  at = position(sheet, id)
  was = copy sheet.repairs[at]
  if price > was.price and was.progress is :done {
    fail calls.invalid("A finished repair's price can't go up.", field: "price")
  }

  if price <= was.price or covers(was.answer, price) {
    sheet.repairs[at].price = price
    return
  }

  sheet.repairs[at] = Repair { ..was, price, progress: :not_started }
  if sheet.lines()[at].standing.is_approved { sheet.repairs[at].progress = was.progress }
}

pub fn set_progress(edit sheet: Worksheet, id: Str, progress: Progress) {
  at = position(sheet, id)
  standing = sheet.lines()[at].standing
  if not standing.is_approved { fail calls.invalid(why_not_approved(standing)) }
  sheet.repairs[at].progress = progress
}

table why_not_approved(standing: Standing) -> Str {
  :declined        => "The customer said no to that repair."
  :held or :queued => "A more important repair needs the customer's answer first."
  else             => "That repair needs the customer's answer first."
}

// This stops two mechanics from adding the same repair, and one from adding a refused repair again.
fn check_title_is_free(others: [Repair], title: Str) {
  key = unicode.name_key(title)
  if others.any(other => unicode.name_key(other.title) == key) {
    fail calls.invalid("That repair is already on this ticket.", field: "title")
  }
}

fn place_above(sheet: Worksheet, above: Str?) -> Int {
  if above is some(id) { position(sheet, id) } else { sheet.repairs.size }
}

pub fn position(sheet: Worksheet, id: Str) -> Int {
  sheet.repairs.find_where(repair => repair.id == id)
    else fail calls.not_found("Someone has just removed that repair.")
}
