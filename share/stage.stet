// How far a bicycle has got, which follows from its worksheet.
import ./repair { Repair }
import ./worksheet { Worksheet }

pub table Stage | title: Str {
  to_inspect    | "To look over"
  workable      | "Work to do"
  stalled       | "Waiting for a call"
  ready         | "Ready for pickup"
}

pub fn of(sheet: Worksheet) -> Stage {
  // A bicycle is stalled just when it needs a call, and has no approved work left to do.
  claim (result is :stalled)
    == ((any line in sheet.lines() { line.standing.is_unanswered })
      and every line in sheet.lines() {
        not line.standing.is_approved or line.repair.progress is :done
      })

  if sheet.repairs.is_empty() { return :to_inspect }
  if not to_do(sheet).is_empty() { return :workable }
  if to_ask(sheet).is_empty() { :ready } else { :stalled }
}

// The approved repairs that aren't finished.
pub fn to_do(sheet: Worksheet) -> List<Repair> {
  sheet.lines()
    .filter(line => line.standing.is_approved and line.repair.progress is not :done)
    .map(line => copy line.repair)
}

// The repairs that make up the next call.
pub fn to_ask(sheet: Worksheet) -> List<Repair> {
  sheet.lines().filter(line => line.standing.is_unanswered).map(line => copy line.repair)
}
