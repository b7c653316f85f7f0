// What a mechanic can do to a worksheet, and why they may be refused.

// This has each `where` proved here, so none of these can leave work that has begun outside its yes
// or the limit.
must only panic explicitly

import calls
import ../share/money { Amount }
import ../share/repair { Progress, Repair, Title, Words, covers }
import ../share/worksheet
import ../share/worksheet { Standing, Worksheet, max_repairs }
import ./titles

// Puts the repair just above the one whose id is `above`, or last if that's none.
pub fn add(edit sheet: Worksheet, take repair: Repair, above: Str?) {
  require not repair.has_begun()

  claim succeeds
    == (old sheet.repairs.size < 100
      and is_free(old sheet.repairs, repair.title)
      and if above is some(id) { (old sheet).has(id) })
  claim if succeeds {
    at = if above is some(id) { position(old sheet, id) } else { old sheet.repairs.size }
    sheet.limit == old sheet.limit
      and sheet.repairs == old sheet.repairs[..at] + [old repair] + old sheet.repairs[at..]
  }

  if sheet.repairs.size >= max_repairs {
    fail calls.invalid("A ticket can't have more than {max_repairs} repairs.")
  }

  check_title_is_free(sheet.repairs, repair.title)
  if sheet.repairs.any(other => other.id == repair.id) { panic("each repair gets a new id") }
  at = place_above(sheet, above)
  sheet.repairs.insert(at, repair)
}

pub fn remove(edit sheet: Worksheet, id: Str) {
  claim succeeds == (find(old sheet, id) is some(was) and is_untouched(was))
  claim if succeeds {
    sheet.limit == old sheet.limit
      and sheet.repairs == old sheet.repairs.without(position(old sheet, id))
  }

  at = position(sheet, id)
  if sheet.repairs[at].has_begun() { fail calls.invalid("Work on that repair has begun.") }
  if sheet.repairs[at].is_stopped_part_way {
    fail calls.invalid("“{sheet.repairs[at].title}” was stopped part-way, so it can't be removed.")
  }

  if sheet.repairs[at].answer is not :not_asked {
    fail calls.invalid("The customer has answered that one. Ask the counter to record a no.")
  }

  _ = sheet.repairs.remove(at)
}

// Any repair can be given the name that it has, since an edit sends that too.
pub fn rename(edit sheet: Worksheet, id: Str, title: Title) {
  claim succeeds
    == (find(old sheet, id) is some(was)
      and (title == was.title
        or (is_untouched(was)
          and is_free(old sheet.repairs.filter(other => other.id != id), title))))
  claim if succeeds and find(old sheet, id) is some(was) {
    is_replaced(old sheet, sheet, id, Repair { ..was, title })
  }

  at = position(sheet, id)
  if title == sheet.repairs[at].title { return }
  if sheet.repairs[at].is_stopped_part_way {
    reason = "“{sheet.repairs[at].title}” was stopped part-way, so it can't be renamed."
    fail calls.invalid(reason, field: "title")
  }

  if not sheet.repairs[at].can_be_renamed_or_removed() {
    fail calls.invalid("A repair keeps its name once it's answered or begun.", field: "title")
  }

  check_title_is_free(sheet.repairs.filter(other => other.id != id), title)
  sheet.repairs[at].title = title
}

// If work is under way on a yes, it goes on only in the words of that yes.
pub fn set_words(edit sheet: Worksheet, id: Str, words: Words) {
  claim succeeds
    == (find(old sheet, id) is some(was)
      and not (words != was.note and was.answer is :yes(_, _) and was.progress is :done))
  claim if succeeds and find(old sheet, id) is some(was) {
    stops = was.progress is :started and was.answer is :yes(_, heard) and words != heard
    is_replaced(old sheet, sheet, id, Repair {
      ..was,
      note: words,
      progress: if stops { :not_started } else { was.progress },
      is_stopped_part_way: was.is_stopped_part_way or stops,
    })
  }

  at = position(sheet, id)
  was = copy sheet.repairs[at]
  if was.has_begun() and was.answer is :yes(_, heard) and words != heard {
    if was.progress is :done {
      fail calls.invalid(
        "A finished repair keeps the words that the customer said yes to.",
        field: "note",
      )
    }

    sheet.repairs[at] = Repair { ..was, progress: :not_started, is_stopped_part_way: true }
  }

  sheet.repairs[at].note = words
}

// If work is under way, it goes on at a higher price only if it could have started at that price.
pub fn set_price(edit sheet: Worksheet, id: Str, price: Amount) {
  // A new price never changes the limit or an answer, so a yes can't grow with it.
  claim sheet.limit == old sheet.limit and sheet.repairs.size == old sheet.repairs.size
  claim every i, was in old sheet.repairs { sheet.repairs[i].answer == was.answer }

  claim succeeds
    == (find(old sheet, id) is some(was)
      and (price <= was.price or was.progress is not :done)
      and (price == was.price or was.waived_price is none))

  // It sets the price, and stops the work unless that's no higher, has a yes or would be cleared
  // afresh. Work that it stops is marked.
  claim if succeeds and find(old sheet, id) is some(was) {
    goes_on = price <= was.price
      or (was.answer is :yes(agreed, _) and price <= agreed)
      or is_cleared_afresh(old sheet, id, price)
    is_replaced(old sheet, sheet, id, Repair {
      ..was,
      price,
      progress: if goes_on { was.progress } else { :not_started },
      is_stopped_part_way: was.is_stopped_part_way or (was.progress is :started and not goes_on),
    })
  }

  // Work that goes on under the limit at a higher price leaves nothing above it unanswered.
  claim if succeeds {
    every i, now in sheet.repairs {
      if now.has_begun() and now.answer is :not_asked and now.price > old sheet.repairs[i].price {
        every earlier in 0..i { not sheet.lines()[earlier].standing.is_unanswered }
      }
    }
  }

  at = position(sheet, id)
  was = copy sheet.repairs[at]
  if price != was.price and was.is_on_the_house() {
    fail calls.invalid("That repair is on the house, so its price can't change.", field: "price")
  }

  if price > was.price and was.progress is :done {
    fail calls.invalid("A finished repair's price can't go up.", field: "price")
  }

  if price <= was.price or covers(was.answer, price, was.note) {
    sheet.repairs[at].price = price
    return
  }

  sheet.repairs[at] = Repair { ..was, price, progress: :not_started }
  proof worksheet.has_room_to_start(sheet, at)
  if not sheet.lines()[at].standing.is_approved {
    if was.has_begun() { sheet.repairs[at].is_stopped_part_way = true }
    return
  }

  spec stopped = sheet
  sheet.repairs[at].progress = was.progress
  proof worksheet.starting_jumps_nothing(stopped, sheet, at)
}

// It's then cleared like any other $0 repair, so it keeps its answer and waits its turn.
pub fn put_on_the_house(edit sheet: Worksheet, id: Str) {
  claim succeeds == (find(old sheet, id) is some(was) and was.price > 0)
  claim if succeeds and find(old sheet, id) is some(was) {
    is_replaced(old sheet, sheet, id, Repair { ..was, price: 0, waived_price: was.price })
  }

  at = position(sheet, id)
  was = copy sheet.repairs[at]
  if was.price == 0 { fail calls.invalid("“{was.title}” already costs nothing.") }
  sheet.repairs[at] = Repair { ..was, price: 0, waived_price: was.price }
}

pub fn set_progress(edit sheet: Worksheet, id: Str, progress: Progress) {
  claim succeeds
    == ((old sheet).has(id)
      and (old sheet).lines()[position(old sheet, id)].standing is :cleared | :agreed)
  claim if succeeds and find(old sheet, id) is some(was) {
    is_stopped_part_way = was.is_stopped_part_way and progress is :not_started
    is_replaced(old sheet, sheet, id, Repair { ..was, progress, is_stopped_part_way })
  }

  at = position(sheet, id)
  standing = sheet.lines()[at].standing
  if not standing.is_approved { fail calls.invalid(why_not_approved(standing)) }
  if progress is not :not_started { sheet.repairs[at].is_stopped_part_way = false }
  sheet.repairs[at].progress = progress
}

pub fn put_back_together(edit sheet: Worksheet, id: Str) {
  claim succeeds == (find(old sheet, id) is some(was) and was.is_stopped_part_way)
  claim if succeeds and find(old sheet, id) is some(was) {
    is_replaced(old sheet, sheet, id, Repair { ..was, is_stopped_part_way: false })
  }

  at = position(sheet, id)
  if not sheet.repairs[at].is_stopped_part_way {
    fail calls.invalid("“{sheet.repairs[at].title}” isn't stopped part-way.")
  }

  sheet.repairs[at].is_stopped_part_way = false
}

table why_not_approved(standing: Standing) -> Str {
  :declined        => "The customer said no to that repair."
  :held or :queued => "A more important repair needs the customer's answer first."
  else             => "That repair needs the customer's answer first."
}

// This stops two mechanics from adding the same repair, and one from adding a refused repair again.
fn check_title_is_free(others: [Repair], title: Str) {
  key = titles.key(title)
  if others.any(other => titles.key(other.title) == key) {
    fail calls.invalid("That repair is already on this ticket.", field: "title")
  }
}

pub fn place_above(sheet: Worksheet, above: Str?) -> Int {
  if above is some(id) { position(sheet, id) } else { sheet.repairs.size }
}

pub fn position(sheet: Worksheet, id: Str) -> Int {
  claim succeeds == sheet.has(id)
  claim if succeeds {
    0 <= result < sheet.repairs.size and sheet.repairs[result].id == id
  }

  sheet.repairs.find_where(repair => repair.id == id)
    else fail calls.not_found("Someone has just removed that repair.")
}

// ## What the claims go by

spec fn find(sheet: Worksheet, id: Str) -> Repair? { sheet.repairs.first_where(it => it.id == id) }

spec fn is_untouched(repair: Repair) -> Bool {
  repair.progress is :not_started and repair.answer is :not_asked and not repair.is_stopped_part_way
}

pub spec fn is_free(others: [Repair], title: Str) -> Bool {
  every other in others { titles.key(other.title) != titles.key(title) }
}

// Whether `after` has `now` in place of that repair, and differs in nothing else.
spec fn is_replaced(before: Worksheet, after: Worksheet, id: Str, now: Repair) -> Bool {
  at = before.repairs.find_where(it => it.id == id) else return false
  after.limit == before.limit and after.repairs == before.repairs.with_item_at(at, now)
}

// Whether the limit would clear that repair at this price, had work on it not begun.
spec fn is_cleared_afresh(sheet: Worksheet, id: Str, price: Amount) -> Bool {
  at = sheet.repairs.find_where(it => it.id == id) else return false
  afresh = Repair { ..sheet.repairs[at], price, progress: :not_started }
  Worksheet { ..sheet, repairs: sheet.repairs.with_item_at(at, afresh) }.lines()[at].standing
    is :cleared
}
