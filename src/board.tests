import calls { Edit, Seen }
import test_tabs { BrowserTab, css, open_tab }
import server/scenarios { anonymous, becomes_true, wait }
import ./main { play }
import ./people { invited }
import ./shop { Shop, intake_for, open_shop, read_rows }
import ./tickets

with scenarios

test "each person starts at their own list, and a visitor sees neither" with test_tabs {
  play(() => {
    shop = open_shop()
    expect shop.max.open_tab("/").is_visible("There are no bicycles in the shop.")
    expect shop.cleo.open_tab("/").has_text(css(".empty"), "Nobody needs a call.")
    expect shop.max.send(Server.board.call_list()) fails e and e.kind is :forbidden
    expect open_tab("/").is_visible("Sign in")
    expect anonymous().send(Server.board.workshop()) fails e and e.kind is :signed_out
  })
}

// Ann has needed a call for longest, but there's work to do on her bicycle. Di's call came up
// before Bo's, though Bo checked in first. Cy needs no call, and nobody has looked at Ed's bicycle.
fn fill(shop: Shop) {
  for customer in ["Ann", "Bo", "Cy", "Di", "Ed"] { _ = shop.check_in(customer, 100) }
  shop.find(101, [("Chain", 40), ("Cables", 20), ("Wheel", 150), ("Bell", 5.25)])
  shop.find(103, [("Tube", 15)])
  shop.set_progress(103, "Tube", :done)
  wait(10m)
  shop.find(104, [("Fork", 300)])
  wait(10m)
  shop.find(102, [("Pads", 30), ("Frame", 500)])
  shop.set_progress(102, "Pads", :done)
  wait(5m)
}

fn names(tab: BrowserTab, group: Str) -> List<Text> { tab.texts(css(".{group} h3")) }

test "the call list begins with the bicycles that have no approved work left" with test_tabs {
  play(() => {
    shop = open_shop()
    fill(shop)
    tab = shop.cleo.open_tab("/")
    expect tab.texts(css("h3")) == ["Di", "Bo", "Ann"] and names(tab, "working") == ["Ann"]
    expect read_rows(tab, [".questions dt", ".questions dd"], " ")
      == ["Fork $300.00", "Frame $500.00", "Wheel $150.00", "Bell $5.25", "Together $155.25"]
    expect tab.texts(css(".state time")) == ["15 minutes ago", "5 minutes ago", "25 minutes ago"]
    expect tab.texts(css(".left")) == ["2 approved repairs left"]

    // Work that's under way still counts, and a further find doesn't restart the wait.
    shop.set_progress(101, "Chain", :done)
    shop.set_progress(101, "Cables", :started)
    shop.find(101, [("Tape", 20)])
    expect becomes_true(5s, () => tab.is_visible("1 approved repair left"))
    shop.set_progress(101, "Cables", :done)
    expect becomes_true(5s, () => names(tab, "stalled") == ["Ann", "Di", "Bo"])
  })
}

test "each screen has the customer's own phone number, as it was last corrected" with test_tabs {
  play(() => {
    shop = open_shop()
    for (customer, phone) in [("Ann", "555-0101"), ("Bo", "555-0102"), ("Cy", "555-0103")] {
      number = shop.cleo.send(Server.tickets.check_in(intake_for(customer, phone), 0))
      shop.find(number, [("Wheel", 150)])
    }

    change = Edit.of(intake_for("Bo", "555-0102"), intake_for("Bo", "555-0199"))
    _ = shop.cleo.send(Server.tickets.correct(102, change))
    tab = shop.cleo.open_tab("/")
    expect read_rows(tab, ["h3", ".phone"], " ") == ["Ann 555-0101", "Bo 555-0199", "Cy 555-0103"]
    tab.click("Call Bo about #102")
    expect tab.texts(css(".phone")) == ["555-0199"]
    tab.click("Bo's bicycle")
    expect tab.texts(css(".phone")) == ["555-0199"]
  })
}

test "a customer leaves the list once they've answered, and goes to the back if they haven't"
    with test_tabs {
  play(() => {
    shop = open_shop()
    fill(shop)
    tab = shop.cleo.open_tab("/")
    tab.click("Call Di about #104")
    tab.click("Undecided: Fork")
    tab.click("Save the call")
    expect tab.texts(css("h3")) == ["Bo", "Di", "Ann"]
    tab.click("Call Bo about #102")
    tab.click("Yes: Frame")
    tab.click("Save the call")
    expect tab.texts(css("h3")) == ["Di", "Ann"]

    shop.reprice(102, "Frame", 501)
    expect becomes_true(5s, () => tab.texts(css("h3")) == ["Di", "Bo", "Ann"])
    expect read_rows(tab, [".stalled dt", ".stalled dd"], " ")
      == ["Fork (undecided) $300.00", "Frame (was $500.00) $501.00"]
  })
}

test "an empty call is refused, and one with only a note sends the customer to the back"
    with test_tabs {
  play(() => {
    shop = open_shop()
    shop.find(shop.check_in("Ann", 100), [("Wheel", 150)])
    wait(5m)
    shop.find(shop.check_in("Bo", 100), [("Fork", 300)])
    tab = shop.cleo.open_tab("/calls")
    expect tab.texts(css("h3")) == ["Ann", "Bo"]
    tab.click("Call Ann about #101")
    tab.click("Save the call")
    expect tab.is_visible("Choose an answer, change the limit or add a note.")
    expect tab.is_enabled("Yes: Wheel")

    tab.type("Note", "Voicemail full")
    tab.click("Save the call")
    expect tab.is_visible("The call with Ann is saved.")
    expect tab.texts(css("h3")) == ["Bo", "Ann"]
    expect tab.texts(css(".questions dt")) == ["Fork", "Wheel"]
    expect shop.repair(101, "Wheel").answer is :not_asked
  })
}

test "the workshop shows each bicycle at its stage, with the work that's approved" with test_tabs {
  play(() => {
    shop = open_shop()
    fill(shop)
    shop.set_progress(101, "Cables", :started)
    tab = shop.max.open_tab("/")
    expect tab.texts(css("h2"))
      == ["To look over 1", "Work to do 1", "Waiting for a call 2", "Ready for pickup 1"]
    expect tab.texts(css(".tag")) == ["#105", "#101", "#102", "#104", "#103"]
    expect tab.texts(css(".stage-workable .job"))
      == ["Chain", "Cables (in progress)", "2 repairs need an answer"]
  })
}

test "a customer who isn't reached keeps their place, and the counter sees who tried"
    with test_tabs {
  play(() => {
    shop = open_shop()
    fill(shop)
    (cleo, cal) = (shop.cleo.open_tab("/"), invited("Cal", :counter).0.open_tab("/"))
    cleo.click("Call Di about #104")
    expect becomes_true(5s, () => cal.is_visible("Cleo started a call now"))
    cal.click("Call Di about #104")
    expect cal.is_visible("Cleo may still be on the phone with Di.")
    cal.click("Cancel")

    cleo.click("Left a message")
    cleo.click("Call Bo about #102")
    cleo.click("No answer")
    expect cleo.texts(css("h3")) == ["Di", "Bo", "Ann"]
    expect cleo.texts(css(".attempt")) == ["Cleo left a message now", "Cleo got no answer now"]

    shop.cleo.send(shop.call(104, [("Fork", :undecided)]))
    expect becomes_true(5s, () => cal.texts(css(".attempt")) == ["Cleo got no answer now"])
  })
}

test "of two people who press Call at once, the second is told" {
  play(() => {
    shop = open_shop()
    fill(shop)
    starting = Server.callbacks.start(104, Seen.of(none))
    expect shop.max.send(starting) fails e and e.kind is :forbidden
    expect shop.max.send(Server.callbacks.miss(104, true, "")) fails e and e.kind is :forbidden
    shop.cleo.send(starting)
    expect invited("Cal", :counter).0.send(starting) fails e
      and e.message == "Someone has just called this customer."
    expect shop.cleo.send(Server.callbacks.start(103, Seen.of(none))) fails e
      and e.message == "This customer no longer needs a call."
  })
}

test "Call anyway opens the call, on a list that was open when a colleague began theirs"
    with test_tabs {
  play(() => {
    shop = open_shop()
    fill(shop)
    (cleo, cal) = (shop.cleo.open_tab("/"), invited("Cal", :counter).0.open_tab("/"))
    cleo.click("Call Di about #104")
    wait(1m)
    cal.click("Call Di about #104")
    cal.click("Call anyway")
    expect cal.address() == "/calls/104"
  })
}

type Caller = Int where 0 <= it <= 1
type Ending = no_answer | left_message | walks_away
type Tries = List<(Caller, Ending)> where it.size <= 5

test "Call always opens the call, with a warning just when a colleague may be on the phone" (
  tries: Tries,
) with test_tabs {
  set_time_limit(2m)
  play(() => {
    shop = open_shop()
    shop.find(shop.check_in("Ann", 100), [("Wheel", 150)])
    tabs = [shop.cleo.open_tab("/"), invited("Cal", :counter).0.open_tab("/")]
    var on_the_phone: Caller? = none
    for (caller, ending) in tries {
      wait(1m)
      tab = tabs[caller]
      tab.click("Call Ann about #101")
      expect tab.is_visible("Call anyway") == (on_the_phone == 1 - caller)
      if tab.is_visible("Call anyway") { tab.click("Call anyway") }
      expect tab.address() == "/calls/101"

      tab.click(match ending {
        :no_answer => "No answer"
        :left_message => "Left a message"
        :walks_away => "Calls"
      })

      on_the_phone = if ending is :walks_away { caller } else { none }
    }
  })
}

test "Call anyway is stopped if that call has ended while the warning was up" with test_tabs {
  play(() => {
    shop = open_shop()
    fill(shop)
    cleo = shop.cleo.open_tab("/")
    cleo.click("Call Di about #104")
    cal = invited("Cal", :counter).0.open_tab("/")
    cal.click("Call Di about #104")
    cleo.click("Left a message")
    wait(5s)
    cal.click("Call anyway")
    expect cal.address() == "/calls" and cal.is_visible("Cleo left a message now")
  })
}
