// What booking a job does to a worksheet.
must only panic explicitly

import calls
import server/backend { Tx }
import ../share/money { Amount }
import ../share/repair { Repair, Terms }
import ../share/stage
import ../share/totals
import ../share/worksheet { Worksheet }
import ./bench
import ./change_rules { has_distinct_ids }
import ./titles

pub fn add(edit sheet: Worksheet, id: Str, job: Terms) {
  claim succeeds == (old sheet.repairs.size < 100 and bench.is_free(old sheet.repairs, job.title))
  claim if succeeds { is_added(old sheet, sheet, job) }
  claim if succeeds and has_distinct_ids(old sheet) { has_distinct_ids(sheet) }

  Terms { title, price, note } = job
  repair = Repair { id, title, price, note, answer: :yes(price, note), is_booked: true }
  bench.add(edit sheet, repair, none)
}

// A new ticket's worksheet. A refusal names the field of the job that it's about.
pub fn at_check_in(edit tx: Tx, limit: Amount, jobs: [Terms]) -> Worksheet {
  claim succeeds == are_bookable(jobs)
  claim if succeeds { has_just(result, limit, jobs) and has_distinct_ids(result) }

  var sheet = Worksheet { limit }
  for at, job in jobs {
    invariant has_just(sheet, limit, jobs[..at])
      and are_bookable(jobs[..at])
      and has_distinct_ids(sheet)

    add(edit sheet, tx.new_id(), job) catch refusal {
      fail calls.invalid(refusal.message, field: "jobs[{at}].title")
    }
  }

  sheet
}

// The harm that a booking must never do, whatever is already on the ticket.
pub proof fn disturbs_nothing(before: Worksheet, after: Worksheet, job: Terms) {
  require is_added(before, after, job)

  claim after.lines()[..before.repairs.size] == before.lines()
  claim totals.of(after).cleared == totals.of(before).cleared

  // The call has the same questions. A waiting customer also has the same approved work, which is
  // what the call list is ordered by.
  claim stage.to_ask(after) == stage.to_ask(before)
  claim stage.to_ask(before).is_empty() or stage.to_do(after) == stage.to_do(before)

  worksheet.the_last_changes_nothing(before, after, before.repairs.size)
}

// ## What the claims go by

pub spec fn are_bookable(jobs: [Terms]) -> Bool {
  jobs.size <= 100 and every later in 0..jobs.size {
    every earlier in 0..later {
      titles.key(jobs[earlier].title) != titles.key(jobs[later].title)
    }
  }
}

// Whether the worksheet has that limit and those jobs, in the order that they were typed.
pub spec fn has_just(sheet: Worksheet, limit: Amount, jobs: [Terms]) -> Bool {
  sheet.limit == limit
    and sheet.repairs.size == jobs.size
    and every at, job in jobs { is_for(sheet.repairs[at], job) }
}

// Whether `after` is `before` with that job at its end, and differs in nothing else.
pub spec fn is_added(before: Worksheet, after: Worksheet, job: Terms) -> Bool {
  last = after.repairs.last() else return false
  after.limit == before.limit and after.repairs == before.repairs + [last] and is_for(last, job)
}

// Whether that's the job as it was typed, with a yes to just that price and those words.
pub spec fn is_for(repair: Repair, job: Terms) -> Bool {
  repair.is_booked
    and repair.title == job.title
    and repair.price == job.price
    and repair.note == job.note
    and repair.answer == :yes(job.price, job.note)
    and repair.progress is :not_started
    and not repair.is_stopped_part_way
    and not repair.is_on_the_house()
}
