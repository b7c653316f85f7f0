// What booking a job does to a worksheet.
must only panic explicitly

import ../share/repair { Repair }
import ../share/worksheet { Worksheet }
import ./bench
import ./repairs { Finding }

pub fn add(edit sheet: Worksheet, id: Str, job: Finding) {
  claim succeeds == (old sheet.repairs.size < 100 and bench.is_free(old sheet.repairs, job.title))
  claim if succeeds { is_added(old sheet, sheet, job) }

  Finding { title, price, note } = job
  repair = Repair { id, title, price, note, answer: :yes(price, note), is_booked: true }
  bench.add(edit sheet, repair, none)
}

// Whether `after` is `before` with that job at its end, and differs in nothing else.
pub spec fn is_added(before: Worksheet, after: Worksheet, job: Finding) -> Bool {
  last = after.repairs.last() else return false
  after.limit == before.limit and after.repairs == before.repairs + [last] and is_for(last, job)
}

// Whether that's the job as it was typed, with a yes to just that price and those words.
pub spec fn is_for(repair: Repair, job: Finding) -> Bool {
  repair.is_booked
    and repair.title == job.title
    and repair.price == job.price
    and repair.note == job.note
    and repair.answer == :yes(job.price, job.note)
    and repair.progress is :not_started
    and not repair.is_stopped_part_way
}
