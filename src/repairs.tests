import test_tabs { css }
import server/scenarios { becomes_true, kill, start, wait }
import ../share/call { Verdict }
import ./main { play }
import ./people { invited }
import ./shop { add_by_form, open_shop, read_repairs, read_spending }

with scenarios

test "repairs are cleared in order as a mechanic adds them, and the counter sees it"
    with test_tabs {
  play(() => {
    shop = open_shop()
    address = "/tickets/{shop.check_in("Ann", 120)}"
    (bench, counter) = (shop.max.open_tab(address), shop.cleo.open_tab(address))
    expect bench.is_visible("No repairs have been found yet.")
    add_by_form(bench, "Brake pads", "30")
    add_by_form(bench, "Rear wheel", "90.01")
    add_by_form(bench, "Bell", "8.50")

    expect becomes_true(5s, () => counter.is_visible("Bell"))
    expect read_repairs(counter) == [
      "Brake pads, $30.00, Within the limit",
      "Rear wheel, $90.01, Over the limit",
      "Bell, $8.50, Behind an unanswered repair",
    ]
    expect read_spending(counter) == [
      "$120.00 limit", "$90.00 left", "Cleared without a call $30.00", "Customer said yes $0.00",
      "Expected bill $30.00", "Still unanswered $98.51",
    ]
    expect counter.attribute(css(".track"), "aria-valuenow") == "25"
    expect not counter.is_visible("Add repair")
  })
}

test "a more important find goes above a lesser one, and takes the limit first" with test_tabs {
  play(() => {
    shop = open_shop()
    tab = shop.max.open_tab("/tickets/{shop.check_in("Ann", 100)}")
    add_by_form(tab, "Chain", "60")
    tab.type("Importance", "Above Chain")
    tab.type("What to tell the customer", "They're down to the metal.")
    add_by_form(tab, "Brakes", "80")
    expect read_repairs(tab)
      == ["Brakes, $80.00, Within the limit", "Chain, $60.00, Over the limit"]
    expect tab.is_visible("They're down to the metal.")

    add_by_form(tab, " chain", "10")
    expect tab.is_visible("That repair is already on this ticket.")
  })
}

test "a repair is added once, even if it's sent again after a restart, and only by a mechanic" {
  play(() => {
    shop = open_shop()
    number = shop.check_in("Ann", 100)
    adding = Server.repairs.add(number, Terms { title: "Chain", price: 60 }, none)
    expect shop.cleo.send(adding) fails e and e.message == "Only a mechanic can do that."

    same_call = shop.max.with_header("idempotency-key", "k1")
    same_call.send(adding)
    kill()
    start([])
    same_call.send(adding)
    expect shop.ticket(number).worksheet.repairs.size == 1
  })
}

// ## Doing the work

test "a mechanic starts and finishes a cleared repair, and can take either back" with test_tabs {
  play(() => {
    shop = open_shop()
    number = shop.check_in("Ann", 100)
    shop.find(number, [("Chain", 60), ("Wheel", 90)])
    tab = shop.max.open_tab("/tickets/{number}")
    expect not tab.is_visible("Start Wheel")
    tab.click("Start Chain")
    expect tab.is_visible("In progress")
    tab.click("Finish Chain")
    expect tab.is_visible("Done")

    tab.click("More for Chain")
    tab.click("Reopen")
    tab.click("More for Chain")
    tab.click("Mark as not started")
    expect tab.texts(css(".history p"))[..4]
      == ["Stopped work on “Chain”", "Reopened “Chain”", "Finished “Chain”", "Started “Chain”"]
  })
}

test "the server refuses to start what the page doesn't offer" {
  play(() => {
    shop = open_shop()
    number = shop.check_in("Ann", 100)
    shop.find(number, [("Chain", 60), ("Wheel", 90), ("Bell", 5)])
    expect shop.set_progress(number, "Wheel", :started) fails e
      and e.message == "That repair needs the customer's answer first."
    expect shop.set_progress(number, "Bell", :done) fails e
      and e.message == "A more important repair needs the customer's answer first."
    starting = Server.repairs.set_progress(number, Seen.of(shop.repair(number, "Chain")), :started)
    expect shop.cleo.send(starting) fails e and e.kind is :forbidden

    // A second mechanic who saw it as free is told.
    shop.max.send(starting)
    expect invited("Mia").0.send(starting) fails e and e.code == "changed_elsewhere"
  })
}

test "a repair can't be started from a screen that hasn't seen it lose its place" with test_tabs {
  play(() => {
    shop = open_shop()
    number = shop.check_in("Ann", 100)
    shop.find(number, [("Chain", 60)])
    tab = invited("Mia").0.open_tab("/tickets/{number}")
    tab.set_network(:late_request(2s))
    tab.click("Start Chain")
    chain = shop.repair(number, "Chain")
    shop.max.send(Server.repairs.add(number, Terms { title: "Brakes", price: 80 }, chain.id))
    expect becomes_true(10s, () => tab.is_visible("That repair needs the customer's answer first."))
    expect shop.repair(number, "Chain").progress is :not_started
  })
}

// ## Changing a repair

test "a mechanic's increase stops the work until the customer answers again" with test_tabs {
  play(() => {
    shop = open_shop()
    number = shop.check_in("Ann", 100)
    shop.find(number, [("Wheel", 80), ("Bell", 5)])
    shop.cleo.send(shop.call(number, [("Wheel", :yes)]))
    shop.set_progress(number, "Wheel", :started)

    tab = shop.max.open_tab("/tickets/{number}")
    tab.click("More for Wheel")
    expect not tab.is_visible("Remove")
    tab.click("Edit")
    expect tab.has_text(css("dialog"), "The customer said yes to $80.00.")
    tab.type("New price", "95")
    tab.click("Save")
    expect read_repairs(tab)
      == ["Wheel, $95.00, Yes was for $80.00", "Bell, $5.00, Behind an unanswered repair"]
    expect not tab.is_visible("Finish Wheel") and not tab.is_visible("Start Wheel")
    expect tab.texts(css(".history p"))[..2]
      == ["Repriced “Wheel” from $80.00 to $95.00", "Stopped work on “Wheel”"]

    shop.cleo.send(shop.call(number, [("Wheel", :yes)]))
    expect becomes_true(5s, () => tab.is_visible("Start Wheel"))
  })
}

test "a mechanic renames one repair, and removes another to free the limit" with test_tabs {
  play(() => {
    shop = open_shop()
    number = shop.check_in("Ann", 100)
    shop.find(number, [("Wheel", 80), ("Chian", 40)])
    tab = shop.max.open_tab("/tickets/{number}")
    tab.click("More for Chian")
    tab.click("Edit")
    tab.type("Name", "Chain")
    tab.click("Save")
    tab.click("More for Wheel")
    tab.click("Remove")
    tab.click("Remove it")
    expect read_repairs(tab) == ["Chain, $40.00, Within the limit"]
  })
}

type Settling = answer(Verdict) | work(Progress)

test "a mechanic whose renaming is overtaken can put the name back, and save the rest"
    with test_tabs {
  settling: Settling =
    each(:answer(:yes), :answer(:no), :answer(:undecided), :work(:started), :work(:done))
  play(() => {
    shop = open_shop()
    number = shop.check_in("Ann", 100)
    shop.find(number, [("Wheel", 80)])
    tab = shop.max.open_tab("/tickets/{number}")
    tab.click("More for Wheel")
    tab.click("Edit")
    tab.type("New price", "70")
    tab.type("Name", "Rear wheel")
    match settling {
      :answer(verdict) => shop.cleo.send(shop.call(number, [("Wheel", verdict)]))
      :work(progress) => shop.set_progress(number, "Wheel", progress)
    }

    wait(5s)
    tab.click("Save")
    expect tab.is_visible("A repair keeps its name once it's answered or begun.")
    tab.type("Name", "Wheel")
    tab.click("Save")
    expect shop.repair(number, "Wheel").price == 70

    // The next editor doesn't offer a renaming that would be refused.
    tab.click("More for Wheel")
    tab.click("Edit")
    expect tab.attribute("Name", "readonly") is not none
  })
}

test "the counter can't change or remove a repair, and nor can a mechanic who is behind" {
  play(() => {
    shop = open_shop()
    number = shop.check_in("Ann", 100)
    shop.find(number, [("Wheel", 80)])
    revising = shop.revising(number, "Wheel", price: 1)
    removing = shop.removing(number, "Wheel")
    expect shop.cleo.send(revising) fails e and e.kind is :forbidden
    expect shop.cleo.send(removing) fails e and e.kind is :forbidden

    shop.reprice(number, "Wheel", 90)
    expect shop.max.send(revising) fails e and e.code == "changed_elsewhere"
    expect shop.max.send(removing) fails e and e.code == "changed_elsewhere"
  })
}

test "a mechanic moves a repair up, which shows at once and changes what's cleared" with test_tabs {
  play(() => {
    shop = open_shop()
    number = shop.check_in("Ann", 100)
    shop.find(number, [("Tape", 30), ("Brakes", 80)])
    tab = shop.max.open_tab("/tickets/{number}")
    tab.set_network(:late_request(2s))
    tab.click("Move Brakes")
    tab.press("up")
    tab.press("enter")
    moved: List<Text> = ["Brakes, $80.00, Within the limit", "Tape, $30.00, Over the limit"]
    expect read_repairs(tab) == moved
    expect becomes_true(10s, () => tab.is_visible("Moved “Brakes” to number 1 on the list"))
    expect read_repairs(shop.cleo.open_tab("/tickets/{number}")) == moved

    moving = Server.repairs.move(number, shop.repair(number, "Brakes").id, none)
    expect shop.cleo.send(moving) fails e and e.kind is :forbidden
  })
}

test "a repair that's moved above itself is refused for that reason" {
  play(() => {
    shop = open_shop()
    number = shop.check_in("Ann", 100)
    shop.find(number, [("Chain", 60)])
    chain = shop.repair(number, "Chain")
    expect shop.max.send(Server.repairs.move(number, chain.id, chain.id)) fails e
      and e.message == "A repair can't be moved above itself."
  })
}

test "every move is either saved, or refused for a reason that's true" {
  play(() => {
    shop = open_shop()
    number = shop.check_in("Ann", 100)
    shop.find(number, [("Chain", 60), ("Bell", 5), ("Tape", 20)])
    ids = shop.ticket(number).worksheet.repairs.map(repair => copy repair.id)
    gone = ids[2]
    shop.remove(number, "Tape")
    for id in ids {
      for above in ids.map(other => some(copy other)) + [none] {
        shop.max.send(Server.repairs.move(number, id, above)) catch e {
          expect if e.kind is :not_found {
            e.message.contains("removed") and (id == gone or above == gone)
          } else {
            e.kind is :invalid and e.message.contains("itself") and above == id
          }

          continue
        }

        expect id != gone and above != gone and above != id
      }
    }
  })
}

// ## Looking it over

test "a bicycle is looked over while it has a find, or once nothing else is found" with test_tabs {
  play(() => {
    shop = open_shop()
    number = shop.check_in("Ann", 100)
    finding_nothing = Server.repairs.find_nothing_else(number)
    refusal = "That bicycle has already been looked over."
    shop.find(number, [("Chain", 40)])
    tab = shop.max.open_tab("/tickets/{number}")
    expect shop.column(number) == :workable and not tab.is_visible("Nothing else found")
    expect shop.max.send(finding_nothing) fails e and e.message == refusal

    tab.click("More for Chain")
    tab.click("Remove")
    tab.click("Remove it")
    expect shop.column(number) == :to_inspect and tab.is_visible("Not looked over yet")
    tab.click("Nothing else found")
    tab.click("Cancel")
    expect shop.column(number) == :to_inspect
    tab.click("Nothing else found")
    tab.click("Yes, I have")
    expect shop.column(number) == :ready and not tab.is_visible("Not looked over yet")
    expect tab.is_visible("It has been looked over, and needs no repairs.")
    expect read_spending(tab).has("Expected bill $0.00")
    expect tab.texts(css(".history p"))[0] == "Nothing else found"
    expect shop.max.send(finding_nothing) fails e and e.message == refusal

    add_by_form(tab, "Cable", "15")
    expect read_repairs(tab) == ["Cable, $15.00, Within the limit"]
    expect shop.column(number) == :workable
    shop.remove(number, "Cable")
    expect shop.column(number) == :ready
  })
}
