// Whatever colleagues do while someone is making up their mind, the first press is stopped just if
// it matters to their decision.
import calls { Edit }
import test_tabs { BrowserTab }
import server/scenarios { wait }
import ../share/repair { Repair }
import ./account { signed_in }
import ./main { play }
import ./repairs { Finding }
import ./shop { Shop, open_shop, says_it_changed }
import ./callbacks

with scenarios, test_tabs

type Part = wheel | bell

// Making an edit a second time takes it back.
type Change =
  | rename(Part)
  | reprice(Part)
  | reword(Part)
  | swap_order
  | find
  | book
  | give
  | change_limit
  | work
  | miss_a_call

type Changes = List<Change> where it.size <= 2

const every_change: List<Change> = [
  :rename(:wheel), :rename(:bell), :reprice(:wheel), :reprice(:bell), :reword(:wheel),
  :reword(:bell), :swap_order, :find, :book, :give, :change_limit, :work, :miss_a_call,
]

// The tube is cleared, and the other two need a call. Each is known by its id, since its name and
// its place can change.
data Bicycle { shop: Shop, ids: List<Text> }

fn Bicycle.new(shop: Shop) -> Bicycle {
  shop.find(shop.check_in("Ann", 100), [("Tube", 18), ("Wheel", 150), ("Bell", 120)])
  Bicycle { shop, ids: ["Wheel", "Bell"].map(title => shop.repair(101, title).id) }
}

fn Bicycle.repair(self, part: Part) -> Repair {
  repairs = @shop.ticket(101).worksheet.repairs
  copy (repairs.first_where(repair => repair.id == @ids[Int(part)]) else panic("it's still listed"))
}

fn Bicycle.make(self, change: Change) {
  sheet = @shop.ticket(101).worksheet
  extra = "Extra {sheet.repairs.size}"
  match change {
    :rename(part) => {
      repair = @repair(part)
      was = Finding { title: repair.title, price: repair.price, note: repair.note }
      now = Finding { ..was, title: was.title.strip_prefix("Front ") else "Front {was.title}" }
      _ = @shop.max.send(Server.repairs.revise(101, repair.id, Edit.of(was, now)))
    }
    :reprice(part) => {
      repair = @repair(part)
      @shop.reprice(101, repair.title, if repair.price == 150 { 200 } else { 150 })
    }
    :reword(part) => {
      repair = @repair(part)
      @shop.reword(101, repair.title, if repair.note.is_empty() { "Used" } else { "" })
    }
    :swap_order =>
      @shop.max.send(Server.repairs.move(101, sheet.repairs[2].id, sheet.repairs[1].id))
    :find => @shop.find(101, [(extra, 5)])
    :book => @shop.book(101, extra, 5)
    :give => {
      @shop.find(101, [(extra, 5)])
      @shop.give(101, extra)
    }
    :change_limit =>
      @shop.cleo.send(@shop.call(101, [], limit: if sheet.limit == 100 { 110 } else { 100 }))
    :work => @shop.set_progress(
      101,
      "Tube",
      if sheet.repairs[0].progress is :done { :not_started } else { :done },
    )
    :miss_a_call => @shop.cleo.send(Server.callbacks.miss(101, true, "Try later."))
  }

  wait(2s)
}

fn stops_a_call(change: Change, answered: Part) -> Bool {
  match change {
    :reword(part) => part == answered
    :work | :miss_a_call => false
    else => true
  }
}

// The press is stopped once or not at all, and then saves.
fn press(bicycle: Bicycle, tab: BrowserTab, button: Str, is_stopped: Bool) {
  before = bicycle.shop.ticket(101)
  tab.click(button)
  expect says_it_changed(tab) == is_stopped
  if is_stopped {
    expect bicycle.shop.ticket(101) == before
    tab.click(button)
  }

  expect bicycle.shop.ticket(101) != before
}

fn try_a_call(earlier: [Change], during: [Change], answered: Part) {
  bicycle = Bicycle(open_shop())
  for change in earlier { bicycle.make(change) }
  tab = signed_in("admin").open_tab("/calls/101")
  for change in during { bicycle.make(change) }
  repair = bicycle.repair(answered)
  tab.click("Yes: {repair.title}")
  press(bicycle, tab, "Save the call", during.any(change => stops_a_call(change, answered)))
  expect bicycle.repair(answered).answer == :yes(repair.price, repair.note)
}

test "a call is stopped for each change that matters to it, even one that's taken back" {
  set_time_limit(2m)
  changes = List.filled(each(1, 2), each(every_change))
  play(() => try_a_call([], changes, :wheel))
}

test "a call is stopped just for what changed while it was open" (
  earlier: Changes,
  during: Changes,
  answered: Part,
) {
  set_time_limit(2m)
  play(() => try_a_call(earlier, during, answered))
}
