// Lemmas, which show that each kind of change to a worksheet keeps the rules in change_rules.stet.
// Nothing here runs. A mutation cites one with `proof`, so that `State.rules` can be proved of it.
import ../share/call { Call }
import ../share/worksheet { Worksheet }
import ./change_rules {
  agrees_only_to_what_was_listed, has_distinct_ids, has_same_answers, has_same_repairs,
  keeps_answered_repairs, keeps_begun_repairs, keeps_booked_labels, keeps_finished_words,
  keeps_stopped_repairs, keeps_waived_prices, marks_stopped_work, only_books, only_gives_one,
  raises_no_finished_price, raises_no_price_out_of_turn, starts_only_approved_work,
  unmarks_only_begun_repairs,
}

// The rules that everyone has to keep.
pub spec fn is_fair(before: Worksheet, after: Worksheet) -> Bool {
  has_distinct_ids(after)
    and starts_only_approved_work(before, after)
    and agrees_only_to_what_was_listed(before, after)
    and keeps_answered_repairs(before, after)
    and raises_no_finished_price(before, after)
    and keeps_finished_words(before, after)
    and keeps_begun_repairs(before, after)
    and raises_no_price_out_of_turn(before, after)
    and marks_stopped_work(before, after)
    and keeps_stopped_repairs(before, after)
    and keeps_booked_labels(before, after)
    and keeps_waived_prices(before, after)
}

pub spec fn is_fair_for_a_mechanic(before: Worksheet, after: Worksheet) -> Bool {
  is_fair(before, after) and has_same_answers(before, after) and after.limit == before.limit
}

pub proof fn no_change_is_fair(sheet: Worksheet) {
  require has_distinct_ids(sheet)

  claim is_fair_for_a_mechanic(sheet, sheet) and has_same_repairs(sheet, sheet)
}

pub proof fn a_call_is_fair(call: Call, before: Worksheet) {
  require has_distinct_ids(before)

  claim if call.applied_to(before) returns after {
    is_fair(before, after) and has_same_repairs(before, after)
  }
}

pub proof fn a_move_is_fair(before: Worksheet, id: Str, above: Str?) {
  require has_distinct_ids(before)

  claim if before.moved(id, above) is some(after) {
    is_fair_for_a_mechanic(before, after) and unmarks_only_begun_repairs(before, after)
  }

  if before.moved(id, above) is some(after) {
    prove has_distinct_ids(after)
    prove every repair in before.repairs { after.repairs.has(repair) }
    prove every repair in after.repairs { before.repairs.has(repair) }
    prove every was in before.repairs {
      every now in after.repairs { now.id != was.id or now == was }
    }

    prove every now in after.repairs {
      before.repairs.all(was => was.id != now.id or now.price <= was.price)
    }

    prove raises_no_price_out_of_turn(before, after)
    prove starts_only_approved_work(before, after)
    prove has_same_answers(before, after) and agrees_only_to_what_was_listed(before, after)
    prove keeps_booked_labels(before, after)
  }
}

pub proof fn an_addition_is_fair(before: Worksheet, after: Worksheet, at: Int) {
  require has_distinct_ids(before), 0 <= at < after.repairs.size
  require after.limit == before.limit, before.repairs == after.repairs.without(at)
  require after.repairs[at].can_be_renamed_or_removed(), not before.has(after.repairs[at].id)
  require not after.repairs[at].is_booked, not after.repairs[at].is_on_the_house()

  claim is_fair_for_a_mechanic(before, after)
}

pub proof fn a_booking_is_fair(before: Worksheet, after: Worksheet) {
  require has_distinct_ids(after), only_books(before, after)

  claim is_fair(before, after) and unmarks_only_begun_repairs(before, after)
}

pub proof fn a_removal_is_fair(before: Worksheet, after: Worksheet, at: Int) {
  require has_distinct_ids(before), 0 <= at < before.repairs.size
  require after.limit == before.limit, after.repairs == before.repairs.without(at)
  require before.repairs[at].can_be_renamed_or_removed()

  claim is_fair_for_a_mechanic(before, after) and unmarks_only_begun_repairs(before, after)
}

pub proof fn an_edit_is_fair(before: Worksheet, after: Worksheet, at: Int) {
  require has_distinct_ids(before), 0 <= at < before.repairs.size == after.repairs.size
  require after.limit == before.limit
  require after.repairs == before.repairs.with_item_at(at, after.repairs[at])
  require is_fair_edit(before, after, at)

  claim is_fair_for_a_mechanic(before, after)
  claim unmarks_only_begun_repairs(before, after)
    or (before.repairs[at].is_stopped_part_way
      and not after.repairs[at].is_stopped_part_way
      and not after.repairs[at].has_begun())
}

pub spec fn is_fair_edit(before: Worksheet, after: Worksheet, at: Int) -> Bool {
  was = before.repairs.get(at) else return false
  now = after.repairs.get(at) else return false
  now.id == was.id
    and now.answer == was.answer
    and now.is_booked == was.is_booked
    and (now.waived_price == was.waived_price or only_gives_one(before, after))
    and (now.title == was.title or was.can_be_renamed_or_removed())
    and (now.price <= was.price or was.progress is not :done)
    and (now.note == was.note or was.progress is not :done or was.answer is not :yes(_, _))
    and (if was.has_begun() and not now.has_begun() {
      now.is_stopped_part_way or (now.price == was.price and now.note == was.note)
    })
    and (not now.has_begun() or before.lines()[at].standing.is_approved)
    and (if now.has_begun() and now.answer is :not_asked and now.price > was.price {
      every earlier in 0..at { not after.lines()[earlier].standing.is_unanswered }
    })
}
