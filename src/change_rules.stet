// Which changes to a worksheet are fair. `State.rules` tests every change with these. They don't
// use the code that makes the changes, so a slip there can't hide here too.
import ../share/repair { Answer, Repair }
import ../share/worksheet { Worksheet }

pub fn starts_only_approved_work(before: Worksheet, after: Worksheet) -> Bool {
  approved = before.lines().filter(line => line.standing.is_approved)
  after.repairs.all(repair => {
    repair.progress is :not_started or approved.any(line => line.repair.id == repair.id)
  })
}

// The customer's answers are all that this ignores.
pub fn has_same_repairs(before: Worksheet, after: Worksheet) -> Bool {
  before.repairs.map(without_answer) == after.repairs.map(without_answer)
}

fn without_answer(repair: Repair) -> Repair { Repair { ..repair, answer: :not_asked } }

pub fn has_same_answers(before: Worksheet, after: Worksheet) -> Bool {
  after.repairs.all(repair => repair.answer == answer_to(before, repair.id))
}

pub fn agrees_only_to_listed_prices(before: Worksheet, after: Worksheet) -> Bool {
  after.repairs.all(repair => {
    :yes(agreed) = repair.answer else return true
    repair.answer == answer_to(before, repair.id)
      or before.repairs.any(listed => listed.id == repair.id and listed.price == agreed)
  })
}

pub fn keeps_answered_repairs(before: Worksheet, after: Worksheet) -> Bool {
  before.repairs.all(was => {
    was.answer is :not_asked or after.repairs.any(now => {
      now.id == was.id and now.title == was.title and now.answer is not :not_asked
    })
  })
}

pub fn raises_no_finished_price(before: Worksheet, after: Worksheet) -> Bool {
  before.repairs.all(was => {
    was.progress is not :done
      or after.repairs.all(now => now.id != was.id or now.price <= was.price)
  })
}

fn answer_to(sheet: Worksheet, id: Str) -> Answer {
  sheet.repairs.first_where(repair => repair.id == id)?.answer else :not_asked
}
