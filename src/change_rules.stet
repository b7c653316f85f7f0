// Which changes to a worksheet are fair. `State.rules` tests every change with these. They don't
// use the code that makes the changes, so a slip there can't hide here too.
import ../share/repair { Repair }
import ../share/worksheet { Worksheet }

pub fn starts_only_approved_work(before: Worksheet, after: Worksheet) -> Bool {
  approved = before.lines().filter(line => line.standing.is_approved)
  after.repairs.all(repair => {
    repair.progress is :not_started or approved.any(line => line.repair.id == repair.id)
  })
}

// The customer's answers are all that this ignores.
pub fn has_same_repairs(before: Worksheet, after: Worksheet) -> Bool {
  before.repairs.map(without_answer) == after.repairs.map(without_answer)
}

fn without_answer(repair: Repair) -> Repair { Repair { ..repair, answer: :not_asked } }
