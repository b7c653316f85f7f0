// Puts one worksheet through a generated day of finds, prices, words, moves, work and calls.
import ../share/call { Call, Reply, Verdict }
import ../share/money { Amount, Money }
import ../share/repair { Progress }
import ../share/stage
import ../share/worksheet { found }
import ./bench

// Few repairs and round prices make ties with the limit, and steps that meet, likely.
type Part = brakes | chain | wheel | bell
type Words = new | used
type Tens = Int where 0 <= it <= 12

type Step =
  | find(Part, Tens)
  | remove(Part)
  | reprice(Part, Tens)
  | give(Part)
  | reword(Part, Words?)
  | move(Part, Part?)
  | work(Part, Progress)
  | put_back(Part)
  | answer(Part, Verdict)
  | set_limit(Tens)

fn amount(tens: Tens) -> Amount { Amount.of(Money.units(tens * 1000)) else never }

fn after(step: Step, before: Worksheet) -> Worksheet {
  var sheet = copy before
  match step {
    :find(part, tens) => bench.add(edit sheet, found(part.name, amount(tens)), none)
    :remove(part) => bench.remove(edit sheet, part.name)
    :reprice(part, tens) => bench.set_price(edit sheet, part.name, amount(tens))
    :give(part) => bench.put_on_the_house(edit sheet, part.name)
    :reword(part, words) => bench.set_words(edit sheet, part.name, words?.name else "")
    :move(part, above) => sheet = before.moved(part.name, above?.name) else before
    :work(part, progress) => bench.set_progress(edit sheet, part.name, progress)
    :put_back(part) => bench.put_back_together(edit sheet, part.name)
    :answer(part, verdict) => {
      Repair { id, title, price, note, .. } = before.repairs[bench.position(before, part.name)]
      reply = Reply { repair_id: id, title, price, note, verdict }
      sheet = Call { replies: [reply], limit: before.limit }.applied_to(before)
    }
    :set_limit(tens) => sheet = Call { replies: [], limit: amount(tens) }.applied_to(before)
  }

  sheet
}

// What the customer remembers saying. It's kept apart from the worksheet's own answers.
data Memory { limit: Amount, said: Map<Text, (Verdict, Amount, Text)> = Map() }

fn Memory.note(edit self, step: Step, sheet: Worksheet) {
  if step is :set_limit(tens) { @limit = amount(tens) }
  if step is :answer(part, verdict) {
    heard = sheet.repairs[bench.position(sheet, part.name)]
    @said[part.name] = (verdict, heard.price, heard.note)
  }
}

fn Memory.is_surprised_by(self, sheet: Worksheet) -> Bool {
  worked_on = sheet.repairs.filter(repair => repair.progress is not :not_started)
  unasked = worked_on.filter(repair => not @said.has(repair.id)).sum(repair => repair.price)
  unasked > @limit or worked_on.any(repair => {
    (verdict, price, words) = @said.get(repair.id) else return false
    verdict is not :yes or repair.price > price or repair.note != words
  })
}

test "no day's work surprises the customer, or trips one of the server's rules" (
  prices: [Tens; 3],
  steps: List<Step>,
) {
  repairs = [0, 1, 2].map(i => found(Part.all[i].name, amount(prices[i])))
  var sheet = Worksheet { limit: 100, repairs }, memory = Memory { limit: 100 }
  for step in steps {
    next = after(step, sheet) catch _ { continue }
    memory.note(step, next)
    expect not memory.is_surprised_by(next)

    expect starts_only_approved_work(sheet, next) and raises_no_finished_price(sheet, next)
    expect agrees_only_to_what_was_listed(sheet, next) and keeps_answered_repairs(sheet, next)
    expect keeps_begun_repairs(sheet, next) and raises_no_price_out_of_turn(sheet, next)
    expect keeps_finished_words(sheet, next) and keeps_waived_prices(sheet, next)
    expect marks_stopped_work(sheet, next) and keeps_stopped_repairs(sheet, next)
    expect step is :put_back(_) or unmarks_only_begun_repairs(sheet, next)
    is_the_counters = step is :answer(_, _) | :set_limit(_)
    expect if is_the_counters {
      has_same_repairs(sheet, next)
    } else {
      has_same_answers(sheet, next)
    }

    sheet = next
  }
}

// ## What's on the bench

// The parts that a mechanic has taken off, going by what they did and not by the worksheet.
fn note_on_bench(edit parts: Set<Text>, step: Step, before: Worksheet) {
  if step is :put_back(whole) { parts.swap_remove(whole.name) }
  :work(part, progress) = step else return
  was = before.repairs[bench.position(before, part.name)].progress
  if progress is :started {
    parts.add(part.name)
  } else if progress != was {
    parts.swap_remove(part.name)
  }
}

test "a bicycle with a part on the bench is never ready, whatever the customer goes on to refuse" (
  prices: [Tens; 3],
  steps: List<Step>,
) {
  repairs = [0, 1, 2].map(i => found(Part.all[i].name, amount(prices[i])))
  var sheet = Worksheet { limit: 100, repairs }, on_bench = Set<Text>()
  starts: List<Step> = Part.all.map(part => :work(part, :started))
  refusals: List<Step> = Part.all.map(part => :answer(part, :no))
  for step in starts + steps + refusals {
    next = after(step, sheet) catch _ { continue }
    note_on_bench(edit on_bench, step, sheet)
    sheet = next
    for part in on_bench { expect sheet.repairs.any(repair => repair.id == part) }
    if stage.of(sheet, true) is :ready { expect on_bench.is_empty() }
  }
}
