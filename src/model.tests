// Puts the server through generated days of work beside a plain model of the shop. The model is
// written from SPEC.md and NOTES.md, and calls none of the code in share/.
import calls { Edit, ExportCall, Seen }
import extra/data_table { Query }
import server/scenarios { kill, start, wait }
import ../share/call { Verdict }
import ../share/money { Amount, Money }
import ../share/repair { Progress, Repair, Terms }
import ../share/stage { Stage }
import ../share/worksheet { Worksheet }
import ./archive
import ./board
import ./main { play }
import ./repairs
import ./shop { Shop, open_shop }
import ./tickets

// ## The model, whose amounts are in tens of dollars

type Tens = Int where 0 <= it <= 12

table Words | text: Str {
  blank     | ""
  new       | "New part"
  used      | "Used part"
}

data Job {
  title: Text,
  price: Tens,
  words: Words = :blank,
  said: (Verdict, Tens, Words)? = none,
  progress: Progress = :not_started,
  is_in_pieces: Bool = false,
  is_booked: Bool = false,
  given_at: Tens? = none,
}

fn booked_job(title: Str, price: Tens, words: Words) -> Job {
  Job { title, price, words, said: (:yes, price, words), is_booked: true }
}

fn Job.has_a_yes(self) -> Bool {
  @said is some((:yes, price, words)) and @price <= price and @words == words
}

// `waiting_since` counts steps.
data Bicycle {
  number: Int,
  limit: Tens,
  jobs: List<Job> = [],
  has_nothing_else: Bool = false,
  is_gone: Bool = false,
  waiting_since: Int? = none,
}

type Fate = go | ask | hold | skip

fn Bicycle.spent(self) -> Int {
  @jobs.filter(job => job.said is none and job.progress is not :not_started).sum(job => job.price)
}

fn Bicycle.fates(self) -> List<Fate> {
  var fates = List<Fate>(), spent = @spent()
  for job in @jobs {
    is_in_turn = not fates.has(:ask)
    fate: Fate = match job.said {
      _ if job.progress is not :not_started => :go
      some((:no, _, _)) => :skip
      some(_) if job.has_a_yes() => if is_in_turn { :go } else { :hold }
      none if is_in_turn and spent + job.price <= @limit => {
        spent += job.price
        :go
      }
      _ => :ask
    }

    fates.push(fate)
  }

  fates
}

fn Bicycle.jobs_to(self, fate: Fate) -> List<Job> {
  fates = @fates()
  var found = List<Job>()
  for at, job in @jobs {
    if fates[at] == fate { found.push(job) }
  }

  found
}

fn Bicycle.to_do(self) -> List<Job> { @jobs_to(:go).filter(job => job.progress is not :done) }

fn Bicycle.stage(self) -> Stage {
  if @jobs.all(job => job.is_booked) and not @has_nothing_else { return :to_inspect }
  if not @to_do().is_empty() { return :workable }
  if @fates().has(:ask) { return :stalled }
  if @jobs.any(job => job.is_in_pieces) { :workable } else { :ready }
}

fn Bicycle.bill(self) -> Int {
  if @is_gone {
    return @jobs.filter(job => job.progress is :done).sum(job => job.price)
  }

  (@jobs_to(:go) + @jobs_to(:hold)).sum(job => job.price)
}

// A step names a repair by its place, which wraps round, so that every step meets one.
type Place = Int where 0 <= it <= 4

type Step =
  | find(Tens, above: Place?)
  | book(Tens, Words)
  | find_nothing_else
  | reprice(Place, Tens)
  | reword(Place, Words)
  | revise(Place, Tens, Words)
  | give(Place)
  | move(Place, above: Place?)
  | remove(Place)
  | work(Place, Progress)
  | put_back(Place)
  | answer(Place, Verdict, limit: Tens?)
  | set_limit(Tens)
  | hand_back

fn Bicycle.at(self, place: Place) -> Int { place % @jobs.size }
fn Bicycle.title(self, place: Place) -> Text { copy @jobs[@at(place)].title }

// Returns none if the shop should refuse the step.
fn Bicycle.after(self, step: Step, time: Int) -> Bicycle? {
  if @is_gone { return none }
  var next = copy self
  match step {
    :find(price, above) => {
      next.jobs.insert(above.map(place => @at(place)) else @jobs.size, Job {
        title: "Job {time}",
        price,
      })
    }
    :book(price, words) => next.jobs.push(booked_job("Job {time}", price, words))
    :find_nothing_else => {
      if @stage() is not :to_inspect { return none }
      next.has_nothing_else = true
    }
    :reprice(place, price) => return @after(:revise(place, price, @jobs[@at(place)].words), time)
    :reword(place, words) => return @after(:revise(place, @jobs[@at(place)].price, words), time)
    :revise(place, price, words) => {
      at = @at(place)
      was = @jobs[at]
      asks_more = price > was.price or (words != was.words and was.said is some((:yes, _, _)))
      if asks_more and was.progress is :done { return none }
      if was.given_at is not none and price != 0 { return none }
      (next.jobs[at].price, next.jobs[at].words) = (price, words)
      if asks_more and not next.jobs[at].has_a_yes() {
        next.jobs[at].progress = :not_started
        if next.fates()[at] is :go { next.jobs[at].progress = was.progress }
      }

      if next.jobs[at].progress != was.progress { next.jobs[at].is_in_pieces = true }
    }
    :give(place) => {
      price = @jobs[@at(place)].price
      if price == 0 { return none }
      (next.jobs[@at(place)].price, next.jobs[@at(place)].given_at) = (0, price)
    }
    :move(place, above) => {
      job = next.jobs.remove(@at(place))
      below = above.map(other => @title(other))
      to = if below is none {
        next.jobs.size
      } else {
        try next.jobs.find_where(it => it.title == below)
      }

      next.jobs.insert(to, job)
    }
    :remove(place) => {
      job = next.jobs.remove(@at(place))
      if job.said is not none or job.progress is not :not_started or job.is_in_pieces {
        return none
      }
    }
    :work(place, progress) => {
      if progress != @jobs[@at(place)].progress and @fates()[@at(place)] is not :go { return none }
      next.jobs[@at(place)].progress = progress
      if progress is not :not_started { next.jobs[@at(place)].is_in_pieces = false }
    }
    :put_back(place) => {
      if not @jobs[@at(place)].is_in_pieces { return none }
      next.jobs[@at(place)].is_in_pieces = false
    }
    :answer(place, verdict, limit) => {
      job = @jobs[@at(place)]
      next.limit = limit else @limit
      if job.progress is not :not_started or next.limit < @spent() { return none }
      next.jobs[@at(place)].said = (verdict, job.price, job.words)
      next.waiting_since = none
    }
    :set_limit(limit) => {
      if limit == @limit or limit < @spent() { return none }
      (next.limit, next.waiting_since) = (limit, none)
    }
    :hand_back => {
      if @jobs.any(job => job.progress is :started or job.is_in_pieces) { return none }
      next.is_gone = true
    }
  }

  needs_call = not next.is_gone and next.fates().has(:ask)
  next.waiting_since = if needs_call { next.waiting_since else time } else { none }
  next
}

// ## The same steps on the server

fn dollars(tens: Int) -> Amount { Amount.of(Money.units(tens * 1000)) else never }

// Returns whether the step was accepted. It's first sent by the person whose job it isn't.
fn is_accepted(shop: Shop, bicycle: Bicycle, step: Step, time: Int) -> Bool {
  request = request_for(shop, bicycle, step, time)
  is_the_counters = step is :book(_, _) | :answer(_, _, _) | :set_limit(_) | :hand_back
  (right, wrong) = if is_the_counters { (shop.cleo, shop.max) } else { (shop.max, shop.cleo) }
  expect wrong.post(request.0, request.1).status() == 403
  status = right.post(request.0, request.1).status()
  expect status < 500
  status == 200
}

fn path_and_body<T: Owned>(call: ExportCall<T>) -> (Text, Text) { (call.path, call.body) }

fn request_for(shop: Shop, bicycle: Bicycle, step: Step, time: Int) -> (Text, Text) {
  number = bicycle.number
  sheet = shop.ticket(number).worksheet
  match step {
    :find(price, above) => {
      finding = Terms { title: "Job {time}", price: dollars(price) }
      path_and_body(Server.repairs.add(number, finding, id_at(sheet, above)))
    }
    :book(price, words) => {
      job = Terms { title: "Job {time}", price: dollars(price), note: words.text }
      path_and_body(Server.tickets.book(number, job))
    }
    :find_nothing_else => path_and_body(Server.repairs.find_nothing_else(number))
    :reprice(place, price) => revision(number, sheet.repairs[bicycle.at(place)], price, none)
    :reword(place, words) => revision(number, sheet.repairs[bicycle.at(place)], none, words)
    :revise(place, price, words) => revision(number, sheet.repairs[bicycle.at(place)], price, words)
    :give(place) => path_and_body(shop.giving(number, bicycle.title(place)))
    :move(place, above) => {
      id = sheet.repairs[bicycle.at(place)].id
      path_and_body(Server.repairs.move(number, id, id_at(sheet, above)))
    }
    :remove(place) => {
      path_and_body(Server.repairs.remove(number, Seen.of(sheet.repairs[bicycle.at(place)])))
    }
    :work(place, progress) => {
      seen = Seen.of(sheet.repairs[bicycle.at(place)])
      path_and_body(Server.repairs.set_progress(number, seen, progress))
    }
    :put_back(place) => path_and_body(shop.putting_back(number, bicycle.title(place)))
    :answer(place, verdict, limit) => {
      title = bicycle.title(place)
      path_and_body(
        shop.call(number, [(title[..], verdict)], limit: limit.map(tens => dollars(tens)))
      )
    }
    :set_limit(limit) => path_and_body(shop.call(number, [], limit: dollars(limit)))
    :hand_back => path_and_body(Server.tickets.hand_back(number, Seen.of(sheet)))
  }
}

// This doesn't use `Repair.terms`, so that it would notice a slip there.
fn revision(number: Int, repair: Repair, price: Tens?, words: Words?) -> (Text, Text) {
  was = Terms { title: repair.title, price: repair.price, note: repair.note }
  var now = copy was
  if price is some(tens) { now.price = dollars(tens) }
  if words is some(chosen) { now.note = chosen.text }
  path_and_body(Server.repairs.revise(number, repair.id, Edit.of(was, now)))
}

fn id_at(sheet: Worksheet, place: Place?) -> Text? {
  sheet.repairs[(try place) % sheet.repairs.size].id
}

// ## Comparing them

fn from_model(jobs: [Job]) -> List<(Text, Amount, Progress, Bool, Bool, Amount?)> {
  jobs.map(
    job => (
      copy job.title,
      dollars(job.price),
      job.progress,
      job.is_in_pieces,
      job.is_booked,
      job.given_at.map(tens => dollars(tens)),
    )
  )
}

fn from_server(repairs: [Repair]) -> List<(Text, Amount, Progress, Bool, Bool, Amount?)> {
  repairs.map(
    repair => (
      copy repair.title,
      repair.price,
      repair.progress,
      repair.is_stopped_part_way,
      repair.is_booked,
      repair.waived_price,
    )
  )
}

fn expect_same(shop: Shop, model: [Bicycle]) {
  for bicycle in model {
    sheet = shop.ticket(bicycle.number).worksheet
    expect sheet.limit == dollars(bicycle.limit)
    expect from_server(sheet.repairs) == from_model(bicycle.jobs)
  }

  waiting = model
    .filter(it => it.waiting_since is not none)
    .sorted_by(it => (it.to_do().size > 0, it.waiting_since else 0))
  expect shop.cleo.send(Server.board.call_list())
      .map(it => (it.card.number, from_server(it.card.to_ask)))
    == waiting.map(it => (it.number, from_model(it.jobs_to(:ask))))
  expect shop.max.send(Server.board.workshop())
      .map(card => (card.number, card.stage, from_server(card.to_do)))
    == model.filter(it => not it.is_gone).map(it => (it.number, it.stage(), from_model(it.to_do())))
  expect shop.cleo.send(Server.archive.search(Query { sort: "number" })).rows.map(row => row.bill)
    == model.map(it => Money.units(it.bill() * 1000))
}

type Side = Int where 0 <= it <= 1
type Day = List<(Side, Step)> where it.size <= 40

// Generated steps seldom get work under way before they change it, so a day may open with some.
type Opening = started | started_on_a_yes | untouched

fn opening_steps(opening: Opening) -> List<Step> {
  match opening {
    :started => [:work(0, :started), :work(1, :started)]
    :started_on_a_yes => [
      :answer(0, :yes, none), :answer(1, :yes, none), :work(0, :started), :work(1, :started),
    ]
    :untouched => []
  }
}

fn expect_same_all_day(shop: Shop, take model: List<Bicycle>, take steps: List<(Side, Step)>) {
  for side in 0..2 { steps.push((side, :hand_back)) }
  for time, (side, step) in steps {
    // A bicycle that left early would have the rest of its steps refused.
    if step is :hand_back and time < steps.size - 8 { continue }
    needs_no_job = step is :find(_, none) | :book(_, _) | :find_nothing_else
    if model[side].jobs.is_empty() and not needs_no_job { continue }
    wait(1s)
    next = model[side].after(step, time)
    expect is_accepted(shop, model[side], step, time) == (next is not none)
    if next is some(changed) { model[side] = changed }
    expect_same(shop, model)
  }

  kill()
  start([])
  expect_same(shop, model)
}

test "the server agrees with a plain model of the shop" (
  prices: [Tens; 6],
  openings: [Opening; 2],
  day: Day,
) with scenarios {
  set_time_limit(2m)
  play(() => {
    shop = open_shop()
    model = ["Ann", "Bo"].map(name => Bicycle { number: shop.check_in(name, 100), limit: 10 })
    var steps = List<(Side, Step)>()
    for i, price in prices { steps.push((i % 2, :find(price, none))) }
    for side, opening in openings { steps += opening_steps(opening).map(step => (side, step)) }
    expect_same_all_day(shop, model, steps + day)
  })
}

type Bookings = List<Tens> where it.size <= 3

// Those bicycles have been looked over before the day begins, and these haven't.
test "it also agrees about bicycles that come in with booked jobs, or with none" (
  bookings: [Bookings; 2],
  openings: [Opening; 2],
  day: Day,
) with scenarios {
  set_time_limit(2m)
  play(() => {
    shop = open_shop()
    var model = List<Bicycle>(), steps = List<(Side, Step)>()
    for side, prices in bookings {
      jobs = List.filled_by(prices.size, i => booked_job("Booking {i}", prices[i], :blank))
      number =
        shop.check_in("Ann", 100, booked: jobs.map(job => (job.title[..], dollars(job.price))))
      model.push(Bicycle { number, limit: 10, jobs })
      steps += opening_steps(openings[side]).map(step => (side, step))
    }

    expect_same(shop, model)
    expect_same_all_day(shop, model, steps + day)
  })
}
