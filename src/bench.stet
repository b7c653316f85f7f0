// What a mechanic can do to a worksheet, and why they may be refused.
import calls
import unicode
import ../share/repair { Progress, Repair }
import ../share/worksheet { Standing, Worksheet, max_repairs }

// Puts the repair just above the one whose id is `above`, or last if that's none.
pub fn add(edit sheet: Worksheet, take repair: Repair, above: Str?) {
  if sheet.repairs.size >= max_repairs {
    fail calls.invalid("A ticket can't have more than {max_repairs} repairs.")
  }

  check_title_is_free(sheet, repair.id, repair.title)
  at = place_above(sheet, above)
  sheet.repairs.insert(at, repair)
}

pub fn set_progress(edit sheet: Worksheet, id: Str, progress: Progress) {
  at = position(sheet, id)
  standing = sheet.lines()[at].standing
  if not standing.is_approved { fail calls.invalid(why_not_approved(standing)) }
  sheet.repairs[at].progress = progress
}

table why_not_approved(standing: Standing) -> Str {
  :declined        => "The customer said no to that repair."
  :held or :queued => "A more important repair needs the customer's answer first."
  else             => "That repair needs the customer's answer first."
}

// This stops two mechanics from adding the same repair, and one from adding a refused repair again.
fn check_title_is_free(sheet: Worksheet, id: Str, title: Str) {
  key = unicode.name_key(title)
  if sheet.repairs.any(other => other.id != id and unicode.name_key(other.title) == key) {
    fail calls.invalid("That repair is already on this ticket.", field: "title")
  }
}

fn place_above(sheet: Worksheet, above: Str?) -> Int {
  if above is some(id) { position(sheet, id) } else { sheet.repairs.size }
}

pub fn position(sheet: Worksheet, id: Str) -> Int {
  sheet.repairs.find_where(repair => repair.id == id)
    else fail calls.not_found("Someone has just removed that repair.")
}
