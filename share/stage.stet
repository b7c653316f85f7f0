// How far a bicycle has got, which follows from its worksheet and whether it has been looked over.
import ./call { Call }
import ./money { Money }
import ./repair { Repair }
import ./worksheet { Worksheet }

pub table Stage | title: Str {
  to_inspect    | "To look over"
  workable      | "Work to do"
  stalled       | "Waiting for a call"
  ready         | "Ready for pickup"
}

pub fn of(sheet: Worksheet, is_looked_over: Bool) -> Stage {
  claim (result is :to_inspect) == (not is_looked_over)

  // After that, a bicycle is stalled just when it needs a call, and has no approved work left.
  claim (result is :stalled)
    == (is_looked_over
      and (any line in sheet.lines() { line.standing.is_unanswered })
      and every line in sheet.lines() {
        not line.standing.is_approved or line.repair.progress is :done
      })

  // It's ready just when nothing is left to ask, all that wasn't refused is finished, and nothing
  // is in pieces.
  claim (result is :ready)
    == (is_looked_over and every repair in sheet.repairs {
      (repair.progress is :done or repair.answer is :no) and not repair.is_stopped_part_way
    })

  if not is_looked_over { return :to_inspect }
  if not to_do(sheet).is_empty() { return :workable }
  if not to_ask(sheet).is_empty() { return :stalled }
  if sheet.repairs.any(repair => repair.is_stopped_part_way) { :workable } else { :ready }
}

// Returns none if the customer may take their bicycle now, whether or not it's ready.
pub fn why_it_must_stay(sheet: Worksheet) -> Text? {
  if sheet.repairs.first_where(repair => repair.is_stopped_part_way) is some(repair) {
    return "“{repair.title}” was stopped part-way. A mechanic has to finish it or put it back together."
  }

  under_way = try sheet.repairs.first_where(repair => repair.progress is :started)
  "A mechanic is still working on “{under_way.title}”."
}

// The approved repairs that aren't finished.
pub fn to_do(sheet: Worksheet) -> List<Repair> {
  claim result
    == sheet.lines()
      .filter(line => line.standing is :cleared | :agreed and line.repair.progress is not :done)
      .map(line => line.repair)

  sheet.lines()
    .filter(line => line.standing.is_approved and line.repair.progress is not :done)
    .map(line => copy line.repair)
}

// The repairs that make up the next call.
pub fn to_ask(sheet: Worksheet) -> List<Repair> {
  // It has all the rest, once each and in order of importance.
  claim result
    == sheet.lines()
      .filter(line => line.standing is not :cleared | :agreed | :held | :declined)
      .map(line => line.repair)

  // These go by the prices, the words and the answers alone. A repair that the limit can't clear is
  // in the call, and the unasked ones that are left out of it fit the limit.
  claim every repair in sheet.repairs {
    if needs_fresh_answer(repair) { result.has(repair) }
  }

  claim unasked_total(sheet.repairs) - unasked_total(result) <= sheet.limit

  // Nobody is asked about work that has begun, or about what they've settled.
  claim every repair in result {
    repair.progress is :not_started and (repair.answer is :not_asked or needs_fresh_answer(repair))
  }

  claim result.is_empty() == not has_question(sheet)

  proof no_needless_call(sheet)
  sheet.lines().filter(line => line.standing.is_unanswered).map(line => copy line.repair)
}

// Whether a call is needed, as a customer would put it. This doesn't use `Worksheet.lines`.
pub spec fn has_question(sheet: Worksheet) -> Bool {
  (any repair in sheet.repairs { needs_fresh_answer(repair) })
    or unasked_total(sheet.repairs) > sheet.limit
}

spec fn needs_fresh_answer(repair: Repair) -> Bool {
  repair.answer is :undecided
    or (repair.answer is :yes(agreed, heard) and (repair.price > agreed or repair.note != heard))
}

pub spec fn unasked_total(repairs: [Repair]) -> Money {
  repairs.sum(repair => if repair.answer is :not_asked { repair.price } else { 0 })
}

// One call is enough. After a yes or a no to everything in it, nothing is left to ask.
pub proof fn one_call_settles_it(sheet: Worksheet, call: Call) {
  require call.limit >= sheet.limit
  require every reply in call.replies { reply.verdict is :yes | :no }
  require every repair in to_ask(sheet) {
    any reply in call.replies { reply.repair_id == repair.id }
  }

  claim if call.applied_to(sheet) returns after { not has_question(after) }

  if call.applied_to(sheet) returns after {
    lines = sheet.lines()
    prove every i in 0..lines.size {
      if lines[i].standing.is_unanswered { to_ask(sheet).has(sheet.repairs[i]) }
    }

    prove every i in 0..lines.size {
      if lines[i].standing.is_unanswered {
        after.repairs[i].answer == :yes(after.repairs[i].price, after.repairs[i].note)
          or after.repairs[i].answer is :no
      }
    }

    prove every i in 0..lines.size { not needs_fresh_answer(after.repairs[i]) }
    prove every i in 0..lines.size {
      if after.repairs[i].answer is :not_asked { lines[i].standing is :cleared }
    }
  }
}

proof fn no_needless_call(sheet: Worksheet) {
  claim if not has_question(sheet) {
    every line in sheet.lines() { not line.standing.is_unanswered }
  }
}
