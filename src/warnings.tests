// Whatever colleagues do while someone is making up their mind, the first press is stopped just if
// it matters to their decision. That holds even if they were signing in again at the time.
import calls { Edit }
import test_tabs { BrowserTab, css }
import server/scenarios { becomes_true, wait }
import ../share/call { Verdict }
import ../share/money { Amount }
import ../share/repair { Answer, Repair }
import ../share/worksheet { standings }
import ./account { sign_in_by_form }
import ./callbacks
import ./history
import ./main { play }
import ./people { end_session, invited }
import ./repairs
import ./shop {
  Shop, anns_ticket, intake_for, new_wheel_and_bell, open_shop, says_it_changed, while_signed_out,
}
import ./tickets

with scenarios, test_tabs

type Part = wheel | bell

// Making an edit a second time takes it back.
type Change =
  | rename(Part)
  | reprice(Part)
  | reword(Part)
  | swap_order
  | find
  | book
  | give
  | change_limit
  | work
  | miss_a_call

type Changes = List<Change> where it.size <= 2

const every_change: List<Change> = [
  :rename(:wheel), :rename(:bell), :reprice(:wheel), :reprice(:bell), :reword(:wheel),
  :reword(:bell), :swap_order, :find, :book, :give, :change_limit, :work, :miss_a_call,
]

// The tube is cleared, and the other two need a call. Each is known by its id, since its name and
// its place can change.
data Bicycle { shop: Shop, ids: List<Text> }

fn Bicycle.new(shop: Shop) -> Bicycle {
  shop.find(shop.check_in("Ann", 100), [("Tube", 18), ("Wheel", 150), ("Bell", 120)])
  Bicycle { shop, ids: ["Wheel", "Bell"].map(title => shop.repair(101, title).id) }
}

fn Bicycle.repair(self, part: Part) -> Repair {
  repairs = @shop.ticket(101).worksheet.repairs
  copy (repairs.first_where(repair => repair.id == @ids[Int(part)]) else panic("it's still listed"))
}

fn Bicycle.make(self, change: Change) {
  sheet = @shop.ticket(101).worksheet
  extra = "Extra {sheet.repairs.size}"
  match change {
    :rename(part) => {
      title = @repair(part).title
      @shop.rename(101, title, title.strip_prefix("Front ") else "Front {title}")
    }
    :reprice(part) => {
      repair = @repair(part)
      @shop.reprice(101, repair.title, if repair.price == 150 { 200 } else { 150 })
    }
    :reword(part) => {
      repair = @repair(part)
      @shop.reword(101, repair.title, if repair.note.is_empty() { "Used" } else { "" })
    }
    :swap_order =>
      @shop.max.send(Server.repairs.move(101, sheet.repairs[2].id, sheet.repairs[1].id))
    :find => @shop.find(101, [(extra, 5)])
    :book => @shop.book(101, extra, 5)
    :give => {
      @shop.find(101, [(extra, 5)])
      @shop.give(101, extra)
    }
    :change_limit =>
      @shop.cleo.send(@shop.call(101, [], limit: if sheet.limit == 100 { 110 } else { 100 }))
    :work => @shop.set_progress(
      101,
      "Tube",
      if sheet.repairs[0].progress is :done { :not_started } else { :done },
    )
    :miss_a_call => @shop.cleo.send(Server.callbacks.miss(101, true, "Try later."))
  }

  wait(2s)
}

fn stops_a_call(change: Change, answered: Part) -> Bool {
  match change {
    :reword(part) => part == answered
    :work | :miss_a_call => false
    else => true
  }
}

// The press is stopped once or not at all, and then saves.
fn press(bicycle: Bicycle, tab: BrowserTab, clicks: [Text], is_stopped: Bool) {
  before = bicycle.shop.ticket(101)
  for button in clicks { tab.click(button) }
  expect says_it_changed(tab) == is_stopped
  if is_stopped {
    expect bicycle.shop.ticket(101) == before
    for button in clicks { tab.click(button) }
  }

  expect bicycle.shop.ticket(101) != before
}

// Olive is an owner, so she has every button.
fn olives_tab(address: Str) -> BrowserTab { invited("Olive", :owner).0.open_tab(address) }

// The changes that Olive could have watched, and then, if her session ends, those that she misses.
data Meanwhile { watched: Changes = [], missed: Changes? = none }

fn Meanwhile.of(changes: Changes, is_signed_out: Bool) -> Meanwhile {
  if is_signed_out { Meanwhile { missed: changes } } else { Meanwhile { watched: changes } }
}

fn Meanwhile.changes(self) -> List<Change> { @watched + (@missed else []) }

fn Meanwhile.pass(self, bicycle: Bicycle, tab: BrowserTab) {
  for change in @watched { bicycle.make(change) }
  missed = @missed else return
  while_signed_out(tab, "Olive", () => {
    for change in missed { bicycle.make(change) }
  })
}

// ## The call, as the server alone sees it

test "a repair that's found during a call stops it, but getting on with the work doesn't" {
  play(() => {
    shop = open_shop()
    number = shop.check_in("Ann", 100)
    shop.find(number, [("Chain", 40), ("Wheel", 150)])
    missed_one = shop.call(number, [("Wheel", :yes)])
    shop.find(number, [("Fork", 200)])
    expect shop.cleo.send(missed_one) fails e and e.message.contains("changed during your call")

    calling = shop.call(number, [("Wheel", :yes), ("Fork", :no)])
    shop.set_progress(number, "Chain", :done)
    shop.cleo.send(calling)
    expect standings(shop.ticket(number).worksheet) == [:cleared, :agreed, :declined]
  })
}

test "putting a repair back together doesn't interrupt a call about it" {
  play(() => {
    shop = open_shop()
    number = shop.check_in("Ann", 100)
    shop.find(number, [("Chain", 40)])
    shop.set_progress(number, "Chain", :started)
    shop.reprice(number, "Chain", 120)
    calling = shop.call(number, [("Chain", :no)])
    shop.max.send(shop.putting_back(number, "Chain"))
    shop.cleo.send(calling)
    expect shop.repair(number, "Chain").answer is :no
  })
}

test "a yes that's sent for words that have since changed is refused, with nothing saved" {
  play(() => {
    shop = open_shop()
    number = new_wheel_and_bell(shop)
    calling = shop.call(number, [("Rear wheel", :yes), ("Bell", :no)], limit: 120)
    shop.reword(number, "Rear wheel", "Used wheel")
    before = shop.ticket(number)
    expect shop.cleo.send(calling) fails e and e.message.contains("Ask the customer again.")
    expect shop.ticket(number) == before
  })
}

type Detail = name | price | words

test "an answer is saved only for the repair as the customer heard it, whatever has changed" {
  (detail, edited) = (each(Detail.all), each("Rear wheel", "Bell"))
  verdict = each(Verdict.all)
  play(() => {
    shop = open_shop()
    number = new_wheel_and_bell(shop)
    calling = shop.call(number, [("Rear wheel", verdict)])
    match detail {
      :name => shop.rename(number, edited, "Respray")
      :price => shop.reprice(number, edited, 1)
      :words => shop.reword(number, edited, "Used")
    }

    // Another repair's name or price is in the list that the caller goes by, but its words aren't.
    goes_on = detail is :words and edited == "Bell"
    expect shop.cleo.post_call(calling).status() == (if goes_on { 200 } else { 400 })
    expect (shop.ticket(number).worksheet.repairs[0].answer is not :not_asked) == goes_on
  })
}

// ## The call, on its screen

fn try_a_call(earlier: [Change], during: Meanwhile, answered: Part) {
  bicycle = Bicycle(open_shop())
  for change in earlier { bicycle.make(change) }
  tab = olives_tab("/calls/101")
  during.pass(bicycle, tab)
  repair = bicycle.repair(answered)
  tab.click("Yes: {repair.title}")
  is_stopped = during.changes().any(change => stops_a_call(change, answered))
  press(bicycle, tab, ["Save the call"], is_stopped)
  expect bicycle.repair(answered).answer == :yes(repair.price, repair.note)
}

test "a call is stopped for each change that matters to it, even one that's taken back" {
  set_time_limit(2m)
  during = Meanwhile.of(List.filled(each(1, 2), each(every_change)), each(false, true))
  play(() => try_a_call([], during, :wheel))
}

test "a call is stopped just for what changed while it was open" (
  earlier: Changes,
  during: Meanwhile,
  answered: Part,
) {
  set_time_limit(2m)
  play(() => try_a_call(earlier, during, answered))
}

test "a warning about one repair's words doesn't pass for another's that's answered later" {
  play(() => {
    bicycle = Bicycle(open_shop())
    tab = olives_tab("/calls/101")
    for part in Part.all { bicycle.make(:reword(part)) }
    tab.click("Yes: Wheel")
    tab.click("Save the call")
    tab.click("Yes: Bell")
    press(bicycle, tab, ["Save the call"], true)
  })
}

test "a yes that's overtaken by an increase on its way to the server isn't saved" {
  play(() => {
    shop = open_shop()
    tab = shop.cleo.open_tab("/calls/{anns_ticket(shop)}")
    tab.click("Yes: Wheel")
    tab.set_network(:late_request(2s))
    tab.click("Save the call")
    shop.reprice(101, "Wheel", 180)
    expect becomes_true(10s, () => tab.has_text(css("body"), "changed during your call"))
    expect shop.repair(101, "Wheel").answer is :not_asked
  })
}

test "a change to another repair's words doesn't interrupt a call, even if it stops that work" {
  is_under_way = each(false, true)
  play(() => {
    shop = open_shop()
    number = new_wheel_and_bell(shop)
    if is_under_way {
      shop.cleo.send(shop.call(number, [("Rear wheel", :yes), ("Bell", :yes)]))
      shop.set_progress(number, "Bell", :started)
      shop.cleo.send(shop.call(number, [("Rear wheel", :undecided)]))
    }

    tab = shop.cleo.open_tab("/calls/{number}")
    tab.click("Yes: Rear wheel")
    shop.reword(number, "Bell", "Brass")
    expect becomes_true(5s, () => tab.has_text(css(".to-ask"), "Brass"))
    expect tab.is_visible("Words of the earlier yes: blank") == is_under_way
    tab.click("Save the call")
    expect shop.repair(number, "Rear wheel").answer == :yes(150, "New wheel")
  })
}

test "words that change before the answer is ticked stop the first press" {
  (label, answer) =
    each(("Yes", Answer.yes(150, "Used wheel")), ("No", Answer.no), ("Undecided", Answer.undecided))
  play(() => {
    shop = open_shop()
    number = new_wheel_and_bell(shop)
    tab = shop.cleo.open_tab("/calls")
    tab.click("Call Ann about #101")
    shop.reword(number, "Rear wheel", "Used wheel")
    wait(20s)
    before = shop.ticket(number)
    tab.click("{label}: Rear wheel")
    tab.type("Note", "Friday")
    tab.click("Save the call")
    expect shop.ticket(number) == before and says_it_changed(tab)
    expect shop.set_progress(number, "Rear wheel", :started) fails e and e.kind is :invalid
    expect tab.attribute("{label}: Rear wheel", "aria-pressed") == "true"
    expect tab.value("Note") == "Friday"

    tab.click("Save the call")
    expect shop.repair(number, "Rear wheel").answer == answer
  })
}

test "new words stop a call only if their repair is answered" {
  answers_bell = each(false, true)
  play(() => {
    shop = open_shop()
    number = new_wheel_and_bell(shop)
    tab = shop.cleo.open_tab("/calls")
    tab.click("Call Ann about #101")
    shop.reword(number, "Bell", "Brass")
    wait(5s)
    tab.click("Yes: Rear wheel")
    if answers_bell { tab.click("Yes: Bell") }
    tab.click("Save the call")
    expect says_it_changed(tab) == answers_bell
    expect (shop.repair(number, "Rear wheel").answer is :not_asked) == answers_bell
  })
}

test "words that changed before the call don't stop it" {
  play(() => {
    shop = open_shop()
    number = new_wheel_and_bell(shop)
    tab = shop.cleo.open_tab("/calls")
    shop.reword(number, "Rear wheel", "Used wheel")
    wait(5s)
    tab.click("Call Ann about #101")
    tab.click("Yes: Rear wheel")
    tab.click("Save the call")
    expect shop.repair(number, "Rear wheel").answer == :yes(150, "Used wheel")
  })
}

test "a change while the caller signs in again stops the first press, and their answers are kept" {
  missed: Change? = each(none, some(:reprice(:wheel)), some(:reword(:wheel)), some(:find))
  play(() => {
    bicycle = Bicycle(open_shop())
    shop = bicycle.shop
    tab = invited("Cal", :counter).0.open_tab("/calls/101")
    tab.click("No: Bell")
    tab.type("Note", "Friday")
    while_signed_out(tab, "Cal", () => if missed is some(change) { bicycle.make(change) })

    expect tab.attribute("No: Bell", "aria-pressed") == "true" and tab.value("Note") == "Friday"
    tab.click("Yes: Wheel")
    press(bicycle, tab, ["Save the call"], missed is not none)
    price: Amount = if missed is some(:reprice(_)) { 200 } else { 150 }
    expect shop.cleo.send(Server.history.of_ticket(101))[0].events
      == [:answered("Wheel", price, :yes), :answered("Bell", 120, :no), :noted("Friday")]
  })
}

// Run this with `--browser` too. Only then may the server draw the screen, as the built one could.
test "a call that was loaded and never touched is still warned of a rise during a sign-in" {
  play(() => {
    shop = open_shop()
    shop.find(shop.check_in("Ann", 100), [("Wheel", 150)])
    tab = invited("Cal", :counter).0.open_tab("/calls/101")
    end_session("Cal")
    expect becomes_true(5s, () => tab.is_visible("Sign in"))
    shop.reprice(101, "Wheel", 200)
    sign_in_by_form(tab, "Cal", "a-password")
    wait(1s)
    tab.click("Yes: Wheel")
    tab.click("Save the call")
    expect shop.repair(101, "Wheel").answer is :not_asked and says_it_changed(tab)
  })
}

// ## The hand-back

fn try_a_hand_back(earlier: [Change], during: Meanwhile) {
  bicycle = Bicycle(open_shop())
  tab = olives_tab("/tickets/101")
  for change in earlier { bicycle.make(change) }
  tab.click("Hand back")
  during.pass(bicycle, tab)
  press(
    bicycle,
    tab,
    ["Close the ticket"],
    during.changes().any(change => change is not :miss_a_call),
  )
}

test "a hand-back is stopped for each change to the repairs, even one that's taken back" {
  set_time_limit(2m)
  during = Meanwhile.of(List.filled(each(1, 2), each(every_change)), each(false, true))
  play(() => try_a_hand_back([], during))
}

test "a hand-back is stopped just for what changed while it was open" (
  earlier: Changes,
  during: Meanwhile,
) {
  set_time_limit(2m)
  play(() => try_a_hand_back(earlier, during))
}

test "a bill that rises while the counter signs in again stops the first press" {
  play(() => {
    shop = open_shop()
    number = shop.check_in("Ann", 100)
    shop.find(number, [("Tube", 18)])
    shop.set_progress(number, "Tube", :done)
    tab = invited("Cal", :counter).0.open_tab("/tickets/{number}")
    tab.click("Hand back")
    expect tab.texts(css(".bill .total dd")) == ["$18.00"]
    while_signed_out(tab, "Cal", () => {
      shop.find(number, [("Bell", 5)])
      shop.set_progress(number, "Bell", :done)
    })

    tab.click("Close the ticket")
    expect shop.ticket(number).handed_back is none and says_it_changed(tab)
    tab.click("Close the ticket")
    expect tab.is_visible("Handed back, with a bill for $23.00")
  })
}

// ## Both

// Returns the tab, and the button that's left to press.
fn about_to_decide(is_call: Bool) -> (BrowserTab, Text) {
  tab = olives_tab(if is_call { "/calls/101" } else { "/tickets/101" })
  tab.click(if is_call { "Yes: Wheel" } else { "Hand back" })
  (tab, if is_call { "Save the call" } else { "Close the ticket" })
}

test "a change that overtakes a press stops just that one" {
  is_call = each(false, true)
  play(() => {
    bicycle = Bicycle(open_shop())
    (tab, button) = about_to_decide(is_call)
    tab.set_network(:late_request(1s))
    tab.click(button)
    bicycle.make(:find)
    expect says_it_changed(tab)
    press(bicycle, tab, [button], false)
  })
}

test "a press that never arrives doesn't use up the warning" {
  is_call = each(false, true)
  play(() => {
    bicycle = Bicycle(open_shop())
    (tab, button) = about_to_decide(is_call)
    bicycle.make(:find)
    tab.set_network(:offline)
    tab.click(button)
    wait(1m)
    tab.set_network(:ok)
    wait(10s)
    press(bicycle, tab, [button], true)
  })
}

test "a double click doesn't get past the warning" {
  is_call = each(false, true)
  play(() => {
    bicycle = Bicycle(open_shop())
    (tab, button) = about_to_decide(is_call)
    bicycle.make(:find)
    before = bicycle.shop.ticket(101)
    tab.double_click(button)
    expect bicycle.shop.ticket(101) == before and says_it_changed(tab)
  })
}

test "corrected details and Nothing else found stop neither a call nor a hand-back" {
  is_call = each(false, true)
  play(() => {
    shop = open_shop()
    shop.reprice(shop.check_in("Ann", 0, booked: [("Tune-up", 90)]), "Tune-up", 95)
    tab = invited("Cal", :counter).0.open_tab(if is_call { "/calls/101" } else { "/tickets/101" })
    tab.click(if is_call { "Yes: Tune-up" } else { "Hand back" })
    correction = Edit.of(intake_for("Ann"), intake_for("Ann", "555-0199"))
    _ = shop.cleo.send(Server.tickets.correct(101, correction))
    shop.max.send(Server.repairs.find_nothing_else(101))
    expect becomes_true(
      5s,
      () => tab.is_visible("555-0199") and tab.is_visible("Nothing else found"),
    )

    if is_call {
      tab.click("Save the call")
      expect shop.repair(101, "Tune-up").answer == :yes(95, "")
    } else {
      tab.click("Close the ticket")
      expect tab.is_visible("Handed back, with a bill for $0.00")
    }
  })
}

// ## A mechanic's buttons

type Job = start | finish | reopen | unstart | give | remove | put_back_together | revise

// Gets the tube ready for this job, and returns the clicks that do it.
fn clicks_for(shop: Shop, job: Job) -> List<Text> {
  if job is :finish | :unstart | :put_back_together { shop.set_progress(101, "Tube", :started) }
  if job is :reopen { shop.set_progress(101, "Tube", :done) }
  if job is :put_back_together { shop.reprice(101, "Tube", 110) }
  match job {
    :start => ["Start Tube"]
    :finish => ["Finish Tube"]
    :reopen => ["More for Tube", "Reopen"]
    :unstart => ["More for Tube", "Mark as not started"]
    :give => ["More for Tube", "On the house", "Put it on the house"]
    :remove => ["More for Tube", "Remove", "Remove it"]
    :put_back_together => ["Put back together: Tube", "Yes, it is"]
    :revise => ["Save"]
  }
}

test "a mechanic is stopped just for a change to the repair that they're deciding on" {
  set_time_limit(2m)
  (job, reworded, is_signed_out) = (each(Job.all), each("Tube", "Bell"), each(false, true))
  play(() => {
    bicycle = Bicycle(open_shop())
    shop = bicycle.shop
    (clicks, tab) = (clicks_for(shop, job), olives_tab("/tickets/101"))
    if job is :revise {
      for button in ["More for Tube", "Edit"] { tab.click(button) }
      tab.type("New price", "20")
    }

    if is_signed_out {
      while_signed_out(tab, "Olive", () => shop.reword(101, reworded, "Used"))
    } else {
      shop.reword(101, reworded, "Used")
      wait(2s)
    }

    press(bicycle, tab, clicks, reworded == "Tube")
  })
}

// That it doesn't while they're signed out is a limit that the owner has accepted.
test "an edit that's taken back stops a mechanic, unless they were signed out for both" {
  is_signed_out = each(false, true)
  play(() => {
    bicycle = Bicycle(open_shop())
    tab = invited("Mia").0.open_tab("/tickets/101")
    if is_signed_out {
      while_signed_out(tab, "Mia", () => raise_the_tube_for_a_moment(bicycle.shop))
    } else {
      raise_the_tube_for_a_moment(bicycle.shop)
    }

    press(bicycle, tab, ["Start Tube"], not is_signed_out)
    expect bicycle.shop.repair(101, "Tube").progress is :started
  })
}

fn raise_the_tube_for_a_moment(shop: Shop) {
  for price in [Amount(20), 18] {
    shop.reprice(101, "Tube", price)
    wait(5s)
  }
}
