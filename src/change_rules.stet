// Which changes to a worksheet are fair. `State.rules` runs these on every change, and
// fairness.stet has the lemmas about them. They don't use the code that makes the changes, so a
// slip there can't hide here too.
import ../share/repair { Answer, Repair }
import ../share/worksheet { Worksheet }

// ## Who may act

// The customer's answers are all that this ignores.
pub fn has_same_repairs(before: Worksheet, after: Worksheet) -> Bool {
  before.repairs.map(without_answer) == after.repairs.map(without_answer)
}

fn without_answer(repair: Repair) -> Repair { Repair { ..repair, answer: :not_asked } }

pub fn has_same_answers(before: Worksheet, after: Worksheet) -> Bool {
  after.repairs.all(repair => repair.answer == answer_to(before, repair.id))
}

// Whether the repairs are as they were, but for new ones at the end that are each booked with a yes
// to their own price and words.
pub fn only_books(before: Worksheet, after: Worksheet) -> Bool {
  after.repairs.size >= before.repairs.size and every at, now in after.repairs {
    if before.repairs.get(at) is some(was) {
      now == was
    } else {
      now.is_booked
        and now.answer == :yes(now.price, now.note)
        and not now.has_begun()
        and not now.is_stopped_part_way
        and now.waived_price is none
    }
  }
}

// ## Answers

pub fn agrees_only_to_what_was_listed(before: Worksheet, after: Worksheet) -> Bool {
  only_books(before, after) or after.repairs.all(repair => {
    :yes(agreed, heard) = repair.answer else return true
    repair.answer == answer_to(before, repair.id)
      or before.repairs.any(
        listed => listed.id == repair.id and listed.price == agreed and listed.note == heard
      )
  })
}

pub fn keeps_answered_repairs(before: Worksheet, after: Worksheet) -> Bool {
  before.repairs.all(was => {
    was.answer is :not_asked or after.repairs.any(now => {
      now.id == was.id and now.title == was.title and now.answer is not :not_asked
    })
  })
}

pub fn keeps_finished_words(before: Worksheet, after: Worksheet) -> Bool {
  before.repairs.all(was => {
    was.progress is not :done
      or was.answer is not :yes(_, _)
      or after.repairs.all(now => now.id != was.id or now.note == was.note)
  })
}

pub fn keeps_booked_labels(before: Worksheet, after: Worksheet) -> Bool {
  only_books(before, after) or after.repairs.all(now => {
    now.is_booked == before.repairs.any(was => was.id == now.id and was.is_booked)
  })
}

// ## Prices

pub fn keeps_waived_prices(before: Worksheet, after: Worksheet) -> Bool {
  after.repairs.all(now => {
    (now.waived_price is none or before.repairs.any(was => was.id == now.id))
      and before.repairs.all(was => was.id != now.id or was.waived_price == now.waived_price)
  }) or only_gives_one(before, after)
}

// Whether one repair has gone on the house at the price that it had, and nothing else has changed.
pub fn only_gives_one(before: Worksheet, after: Worksheet) -> Bool {
  after.limit == before.limit
    and after.repairs.size == before.repairs.size
    and any at, was in before.repairs {
      was.price > 0
        and after.repairs[at] == Repair { ..was, price: 0, waived_price: was.price }
        and every i, other in before.repairs { i == at or after.repairs[i] == other }
    }
}

pub fn raises_no_finished_price(before: Worksheet, after: Worksheet) -> Bool {
  before.repairs.all(was => {
    was.progress is not :done
      or after.repairs.all(now => now.id != was.id or now.price <= was.price)
  })
}

// Work that has begun always counts as approved, so `starts_only_approved_work` lets its price
// rise.
pub fn raises_no_price_out_of_turn(before: Worksheet, after: Worksheet) -> Bool {
  lines = after.lines()
  every at, now in after.repairs {
    now.progress is :not_started
      or now.answer is not :not_asked
      or before.repairs.all(was => was.id != now.id or now.price <= was.price)
      or every earlier in 0..at { not lines[earlier].standing.is_unanswered }
  }
}

// ## Begun work

pub fn starts_only_approved_work(before: Worksheet, after: Worksheet) -> Bool {
  approved = before.lines().filter(line => line.standing.is_approved)
  after.repairs.all(repair => {
    repair.progress is :not_started or approved.any(line => line.repair.id == repair.id)
  })
}

pub fn keeps_begun_repairs(before: Worksheet, after: Worksheet) -> Bool {
  before.repairs.all(was => {
    was.progress is :not_started
      or after.repairs.any(
        now => now.id == was.id and now.title == was.title and now.answer == was.answer
      )
  })
}

// ## Stopped work

// Without an edit, it's the mechanic who has marked the repair as not started.
pub fn marks_stopped_work(before: Worksheet, after: Worksheet) -> Bool {
  before.repairs.all(was => {
    was.progress is :not_started or after.repairs.all(now => {
      now.id != was.id
        or now.has_begun()
        or now.is_stopped_part_way
        or (now.price == was.price and now.note == was.note)
    })
  })
}

pub fn keeps_stopped_repairs(before: Worksheet, after: Worksheet) -> Bool {
  before.repairs.all(was => {
    not was.is_stopped_part_way
      or after.repairs.any(now => now.id == was.id and now.title == was.title)
  })
}

// Only putting a repair back together is let off this.
pub fn unmarks_only_begun_repairs(before: Worksheet, after: Worksheet) -> Bool {
  before.repairs.all(was => {
    not was.is_stopped_part_way
      or after.repairs.all(now => now.id != was.id or now.is_stopped_part_way or now.has_begun())
  })
}

// ## Finding a repair by its id

fn answer_to(sheet: Worksheet, id: Str) -> Answer {
  claim if has_distinct_ids(sheet) {
    every repair in sheet.repairs {
      if repair.id == id { result == repair.answer }
    }
  }

  claim if not sheet.has(id) { result is :not_asked }

  sheet.repairs.first_where(repair => repair.id == id)?.answer else :not_asked
}

// An answer finds its repair by the id, and so do the rules above.
pub fn has_distinct_ids(sheet: Worksheet) -> Bool {
  every i, a in sheet.repairs {
    every j, b in sheet.repairs { i == j or a.id != b.id }
  }
}
