import test_tabs { BrowserTab, css }
import server/scenarios { kill, start, wait }
import ../share/worksheet { standings }
import ./account { signed_in }
import ./board
import ./callbacks
import ./history
import ./main { play }
import ./repairs
import ./shop { Shop, intake_for, open_shop, read_repairs, read_spending }
import ./tickets

with scenarios

test "a later booking goes last, waits its turn, and leaves the call list as it was" {
  play(() => {
    shop = open_shop()
    for customer in ["Ann", "Bo"] {
      shop.find(shop.check_in(customer, 50), [("Rear wheel", 150)])
      wait(1m)
    }

    shop.cleo.send(Server.callbacks.miss(101, true, ""))
    waiting = shop.cleo.send(Server.board.call_list())
    shop.book(101, "Bell", 10)
    expect shop.cleo.send(Server.board.call_list()) == waiting
    expect standings(shop.ticket(101).worksheet) == [:over_limit, :held]
    expect shop.set_progress(101, "Bell", :started) fails e and e.kind is :invalid

    taken = "That repair is already on this ticket."
    expect shop.book(101, "rear wheel", 100) fails e and e.message == taken
    shop.cleo.send(shop.call(101, [("Rear wheel", :no)]))
    expect shop.book(101, "rear wheel", 100) fails e and e.message == taken
    expect standings(shop.ticket(101).worksheet) == [:declined, :agreed]

    expect shop.rename(101, "Bell", "Horn") fails e and e.message.contains("keeps its name")
    expect shop.remove(101, "Bell") fails e and e.kind is :invalid
    shop.set_progress(101, "Bell", :started)
    shop.set_progress(101, "Bell", :not_started)

    shop.cleo.send(shop.call(101, [("Bell", :no)]))
    expect shop.column(101) == :ready and shop.repair(101, "Bell").is_booked
    shop.hand_back(101)
    expect shop.cleo.send(Server.history.of_ticket(101))[0].events == [:handed_back(0)]
  })
}

test "only the counter and an owner can book, and only while the bicycle is in the shop" {
  play(() => {
    shop = open_shop()
    number = shop.check_in("Ann", 0)
    booking = Server.tickets.book(number, Terms { title: "Bell", price: 10, note: "Brass" })
    expect shop.max.send(booking) fails e and e.message == "Only counter staff can do that."
    signed_in("admin").send(booking)
    expect shop.repair(number, "Bell").answer == :yes(10, "Brass")
    expect shop.max.send(Server.history.of_ticket(number))[0].events
      == [:booked("Bell", 10, "Brass")]

    shop.hand_back(number)
    expect shop.book(number, "Horn", 5) fails e
      and e.message == "That bicycle has been handed back."
  })
}

test "a booked job needs a fresh answer to other words, and never falls back on the limit" {
  play(() => {
    shop = open_shop()
    number = shop.check_in("Ann", 500)
    shop.book(number, "Bell", 10, "Brass")
    shop.reword(number, "Bell", "Tin")
    expect standings(shop.ticket(number).worksheet) == [:reworded]
    shop.reword(number, "Bell", "Brass")
    shop.reprice(number, "Bell", 10.01)
    expect standings(shop.ticket(number).worksheet) == [:price_rose]
    expect shop.column(number) == :to_inspect
  })
}

// ## At check-in

fn numbered_jobs(count: Size) -> List<Terms> {
  List.filled_by(count, i => Terms { title: "Job {i}", price: 1 })
}

test "a check-in with a job that's refused names that job, and uses no ticket or number" {
  play(() => {
    shop = open_shop()
    expect shop.check_in("Ann", 50, booked: [("Tune-up", 90), (" tune-up ", 80)]) fails e
      and e.message == "That repair is already on this ticket."
      and e.field == "jobs[1].title"

    too_many = "A ticket can't have more than 100 repairs."
    expect shop.cleo.send(
      Server.tickets.check_in(intake_for("Ann"), 50, numbered_jobs(101))
    ) fails e
      and e.message == too_many
      and e.field == "jobs[100].title"

    dearest =
      Server.tickets.check_in(intake_for("Ann"), 50, [Terms { title: "Frame", price: 100_000 }])
    too_dear = dearest.body.replace("100000.00", "100000.01")
    expect too_dear != dearest.body and shop.cleo.post(dearest.path, too_dear).status() == 400
    expect shop.max.send(dearest) fails e and e.kind is :forbidden
    expect shop.max.send(Server.board.workshop()).is_empty()

    expect shop.cleo.send(Server.tickets.check_in(intake_for("Ann"), 50, numbered_jobs(100))) == 101
    expect shop.ticket(101).worksheet.repairs.map(it => copy it.title)
      == numbered_jobs(100).map(it => copy it.title)
    expect shop.book(101, "Bell", 10) fails e and e.message == too_many
    expect shop.find(101, [("Bell", 10)]) fails e and e.message == too_many
  })
}

// ## On the screens

// The repairs that are labelled "Booked", on a ticket or a call screen.
fn labelled(tab: BrowserTab) -> List<Text> { tab.texts(css(".repair:has(.booked) strong")) }

test "a booked job waits behind a more important find, and needs no further answer" with test_tabs {
  play(() => {
    shop = open_shop()
    number = shop.check_in("Ann", 50, booked: [("Tune-up", 90)])
    fork = Terms { title: "Cracked fork", price: 300 }
    shop.max.send(Server.repairs.add(number, fork, shop.repair(number, "Tune-up").id))
    expect shop.set_progress(number, "Tune-up", :started) fails e and e.kind is :invalid

    tab = shop.cleo.open_tab("/calls")
    expect tab.texts(css(".stalled dt")) == ["Cracked fork"]
    expect not tab.is_visible("Not looked over yet")
    tab.click("Call Ann about #101")
    expect tab.texts(css(".to-ask strong")) == ["Cracked fork"] and labelled(tab) == ["Tune-up"]
    expect not tab.is_visible("Not looked over yet")
    expect tab.is_visible("Over the limit")
    tab.click("Yes: Cracked fork")
    expect not tab.is_visible("Over the limit")
    tab.click("No: Cracked fork")
    tab.click("Save the call")
    shop.set_progress(number, "Tune-up", :started)
  })
}

test "a bicycle stays in To look over through a stop and a call, which is made first"
    with test_tabs {
  play(() => {
    shop = open_shop()
    shop.find(shop.check_in("Bo", 50), [("Chain", 40), ("Wheel", 150)])
    wait(10m)
    number = shop.check_in("Ann", 50, booked: [("Tune-up", 90), ("Flat tire", 20)])
    shop.set_progress(number, "Tune-up", :started)
    board = shop.max.open_tab("/workshop")
    expect board.texts(css(".stage-to_inspect .job"))
      == ["Tune-up (in progress) Booked", "Flat tire Booked"]
    shop.reprice(number, "Tune-up", 95)
    expect shop.set_progress(number, "Flat tire", :started) fails e and e.kind is :invalid
    wait(5s)
    expect board.texts(css(".stage-to_inspect .job"))
      == ["Stopped part-way: Tune-up Booked", "1 repair needs an answer"]

    tab = shop.cleo.open_tab("/calls")
    expect tab.texts(css(".stalled h3")) == ["Ann"] and tab.texts(css(".working h3")) == ["Bo"]
    expect shop.cleo.send(Server.board.call_list()).map(it => it.card.number) == [102, 101]
    expect tab.texts(css(".stalled .badge")) == ["Not looked over yet"]
    expect tab.count(css(".working .badge")) == 0
    tab.click("Call Ann about #102")
    expect tab.is_visible("Not looked over yet") and labelled(tab) == ["Tune-up", "Flat tire"]
    tab.click("Yes: Tune-up")
    tab.click("Save the call")

    tab.visit("/tickets/{number}")
    expect labelled(tab) == ["Tune-up", "Flat tire"] and shop.column(number) == :to_inspect
    expect read_spending(tab).has("Expected bill $115.00")
    tab.visit("/tickets")
    expect tab.texts(css("td .badge")) == ["To look over", "Work to do"]
  })
}

test "a bicycle that isn't looked over is called next while it has approved work" with test_tabs {
  play(() => {
    shop = open_shop()
    shop.reprice(shop.check_in("Ann", 0, booked: [("Tube", 20), ("Bell", 5)]), "Bell", 6)
    wait(10m)
    shop.find(shop.check_in("Bo", 0), [("Wheel", 150)])
    tab = shop.cleo.open_tab("/calls")
    expect tab.texts(css("h3")) == ["Bo", "Ann"]
    expect tab.texts(css(".working .badge")) == ["Not looked over yet"]

    shop.set_progress(101, "Tube", :done)
    wait(5s)
    expect tab.texts(css(".stalled h3")) == ["Ann", "Bo"]
  })
}

test "a cancelled job is still labelled, on the ticket and on the receipt" with test_tabs {
  play(() => {
    shop = open_shop()
    number = shop.check_in("Ann", 50, booked: [("Bell", 10)])
    shop.find(number, [("Tape", 20)])
    shop.cleo.send(shop.call(number, [("Bell", :no)]))
    tab = shop.max.open_tab("/tickets/{number}")
    expect read_repairs(tab)[0] == "Bell, $10.00, Customer said no" and labelled(tab) == ["Bell"]
    shop.hand_back(number)
    wait(5s)
    expect tab.texts(css(".not-done")) == ["Not done, and not billed: Bell Booked, Tape"]
  })
}

// ## The forms

test "finished bookings don't make a bicycle ready, and a later one needs no call" with test_tabs {
  play(() => {
    shop = open_shop()
    number = shop.check_in("Ann", 0, booked: [("Flat tire", 20)])
    shop.set_progress(number, "Flat tire", :done)
    expect shop.column(number) == :to_inspect
    (counter, bench) = (shop.cleo.open_tab("/tickets/101"), shop.max.open_tab("/tickets/101"))
    counter.click("Hand back")
    expect counter.has_text(css("dialog .alert"), "This bicycle hasn't been looked over yet")
    expect counter.is_enabled("Close the ticket")
    counter.click("Cancel")
    expect not counter.is_visible("Nothing else found") and not bench.is_visible("Book a job")
    expect shop.cleo.send(Server.repairs.find_nothing_else(number)) fails e and e.kind is :forbidden

    bench.click("Nothing else found")
    bench.click("Yes, I have")
    expect bench.texts(css(".history p"))[0] == "Nothing else found"
    expect bench.texts(css(".history small"))[0] == "Max, now"
    expect shop.column(number) == :ready
    kill()
    start([])
    expect shop.column(number) == :ready

    counter.reload()
    counter.click("Book a job")
    counter.type("Job", "Bell")
    counter.type("Agreed price", "10")
    counter.type("What the customer was told", "Brass")
    counter.set_network(each(:ok, :lost_reply(1)))
    counter.click("Book it")
    wait(45s)
    expect not counter.is_visible("Book it") and labelled(counter) == ["Flat tire", "Bell"]
    expect shop.column(number) == :workable and shop.cleo.send(Server.board.call_list()).is_empty()
    expect counter.texts(css(".history p"))[..2]
      == ["Booked “Bell” at $10.00, with the words “Brass”", "Nothing else found"]
    expect counter.texts(css(".history small"))[0].starts_with("Cleo")

    shop.set_progress(number, "Bell", :done)
    expect shop.column(number) == :ready
    shop.hand_back(number)
    wait(5s)
    expect counter.texts(css(".bill dd")) == ["$20.00", "$10.00", "$30.00"]
  })
}

test "a later booking is suggested a price, and one that's refused keeps what was typed"
    with test_tabs {
  play(() => {
    shop = open_shop()
    number = shop.check_in("Ann", 0, booked: [("Tune-up", 90)])
    shop.set_progress(number, "Tune-up", :done)
    tab = shop.cleo.open_tab("/tickets/{number}")
    tab.click("Book a job")
    tab.type("Job", "tun")
    wait(1s)
    tab.click(css("[role=option]"))
    tab.click("Book it")
    expect tab.texts(css(".title-field .field-error")) == ["That repair is already on this ticket."]
    expect tab.value("Job") == "Tune-up" and tab.value("Agreed price") == "90.00"
    tab.type("Job", "Second tune-up")
    tab.click("Book it")
    expect read_repairs(tab)[1] == "Second tune-up, $90.00, Customer said yes"
  })
}

fn check_in_form(shop: Shop, limit: Str, jobs: [(Str, Str)]) -> BrowserTab {
  tab = shop.cleo.open_tab("/check-in")
  tab.type("Customer", "Ann")
  tab.type("Phone", "555-0142")
  tab.type("Bicycle", "Tourer")
  tab.type("Spending limit", limit)
  for at, (title, price) in jobs {
    tab.click("Book a job")
    tab.type(in_job(at + 1, "[role=combobox]"), title)
    tab.type(in_job(at + 1, "[inputmode=decimal]"), price)
  }

  tab
}

fn in_job(place: Int, selector: Str) -> Text { css("[aria-label='Job {place}'] {selector}") }

// What's booked, the limit, and the most that could be billed without a call.
fn read_totals(tab: BrowserTab) -> List<Text> { tab.texts(css(".booked-totals dd")) }

test "a tune-up that's booked at check-in leaves the whole limit for extras" with test_tabs {
  play(() => {
    shop = open_shop()
    tab = check_in_form(shop, "50", [("Tune-up", "90")])
    expect read_totals(tab) == ["$90.00", "$50.00", "$140.00"]
    tab.set_network(each(:ok, :lost_reply(1)))
    tab.click("Create the ticket")
    wait(45s)
    expect read_spending(tab) == [
      "$50.00 limit",
      "$50.00 left",
      "Cleared without a call $0.00",
      "Customer said yes $90.00",
      "Expected bill $90.00",
    ]
    expect tab.texts(css(".history p"))
      == ["Checked in with a limit of $50.00", "Booked “Tune-up” at $90.00"]
    expect tab.texts(css(".history small")).size == 1
    expect shop.max.open_tab("/").texts(css(".stage-to_inspect .job")) == ["Tune-up Booked"]
    expect shop.cleo.send(Server.board.call_list()).is_empty()

    shop.find(101, [("Brake pads", 35)])
    expect standings(shop.ticket(101).worksheet) == [:agreed, :cleared]
    expect shop.column(101) == :workable
    shop.find(101, [("Chain", 40)])
    expect shop.cleo.open_tab("/").texts(css(".working dt")) == ["Chain"]
    shop.cleo.send(shop.call(101, [("Chain", :no)]))
    for title in ["Tune-up", "Brake pads"] { shop.set_progress(101, title, :done) }
    shop.hand_back(101)
    wait(5s)
    expect tab.texts(css(".bill dd")) == ["$90.00", "$35.00", "$125.00"]
    expect tab.count(css(".booked")) == 1 and tab.has_text(css("dt:has(.booked)"), "Tune-up")
  })
}

test "the check-in form points to the job that's refused, and keeps what was typed" with test_tabs {
  play(() => {
    shop = open_shop()
    tab = check_in_form(shop, "50", [("Bell", "5"), ("Tune-up", "90"), (" tune-up ", "80")])
    tab.double_click("Remove job 1")
    expect read_totals(tab) == ["$170.00", "$50.00", "$220.00"]
    tab.click("Create the ticket")
    expect tab.texts(in_job(2, ".field-error")) == ["That repair is already on this ticket."]
    expect tab.count(css(".field-error")) == 1 and tab.is_focused(in_job(2, "[role=combobox]"))
    expect tab.value("Customer") == "Ann" and tab.value(in_job(2, "[role=combobox]")) == " tune-up "

    tab.type(in_job(2, "[role=combobox]"), "Frame")
    tab.type(in_job(2, "[inputmode=decimal]"), "100000.01")
    expect read_totals(tab) == ["—", "$50.00", "—"]
    tab.click("Create the ticket")
    expect tab.texts(in_job(2, ".field-error")) == ["Enter an amount from 0 to 100,000."]

    tab.type(in_job(2, "[inputmode=decimal]"), "80.25")
    tab.type(in_job(2, "[placeholder=Optional]"), "Steel")
    tab.click("Create the ticket")
    expect tab.address() == "/tickets/101"
      and shop.repair(101, "Frame").answer == :yes(80.25, "Steel")
    expect labelled(tab) == ["Tune-up", "Frame"]
    tab.click("Check in")
    expect read_totals(tab) == ["$0.00", "—", "—"]
  })
}

test "a job's name and price are suggested at check-in, into its own row" with test_tabs {
  play(() => {
    shop = open_shop()
    shop.set_progress(shop.check_in("Bo", 0, booked: [("Tune-up", 90)]), "Tune-up", :done)
    tab = check_in_form(shop, "0", [("Bell", "5"), ("tun", "")])
    tab.type(in_job(2, "[role=combobox]"), "tune")
    wait(1s)
    tab.click(css("[role=option]"))
    expect read_totals(tab) == ["$95.00", "$0.00", "$95.00"]
    tab.click("Create the ticket")
    expect read_repairs(tab)
      == ["Bell, $5.00, Customer said yes", "Tune-up, $90.00, Customer said yes"]
  })
}

test "the counter is asked before leaving a check-in that has a job" with test_tabs {
  play(() => {
    tab = check_in_form(open_shop(), "50", [("Bell", "5")])
    tab.click("Workshop")
    expect tab.address() == "/check-in" and read_totals(tab) == ["$5.00", "$50.00", "$55.00"]
    tab.click("Remove job 1")
    tab.click("Workshop")
    expect tab.address() == "/workshop"
  })
}

test "the check-in form points to a 101st job, and is accepted without it" with test_tabs {
  set_time_limit(5m)
  play(() => {
    (shop, jobs) = (open_shop(), numbered_jobs(101))
    tab = check_in_form(shop, "50", jobs.map(job => (job.title[..], "1"[..])))
    tab.click("Create the ticket")
    expect tab.texts(in_job(101, ".field-error")) == ["A ticket can't have more than 100 repairs."]
    tab.click("Remove job 101")
    tab.click("Create the ticket")
    expect tab.address() == "/tickets/101" and shop.ticket(101).worksheet.repairs.size == 100
  })
}
