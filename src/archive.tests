import test_tabs { BrowserTab, css }
import server/scenarios { wait }
import ./account { sign_in_by_form }
import ./main { play }
import ./shop { Shop, intake_for, open_shop }
import ./tickets

with scenarios

// Zoë has her bicycle back, without one repair that was cleared. Ann's is still being worked on.
fn fill(shop: Shop) {
  _ = shop.cleo.send(Server.tickets.check_in(intake_for("Zoë", "(503) 555-0177"), 100))
  shop.find(101, [("Tube", 18), ("Bell", 5)])
  shop.set_progress(101, "Tube", :done)
  shop.hand_back(101)
  shop.find(shop.check_in("Ann", 100), [("Chain", 40), ("Wheel", 150)])
  _ = shop.check_in("bo", 100)
}

fn customers(tab: BrowserTab) -> List<Text> { tab.texts(css(".row-link")) }

fn search_for(tab: BrowserTab, words: Str) -> List<Text> {
  tab.type("Search", words)
  wait(2s)
  customers(tab)
}

test "every ticket is listed with its status and its bill, newest first" with test_tabs {
  play(() => {
    shop = open_shop()
    fill(shop)
    tab = shop.cleo.open_tab("/tickets")
    expect customers(tab) == ["bo", "Ann", "Zoë"]
    expect tab.texts(css("td .badge")) == ["To look over", "Work to do", "Handed back"]
    expect tab.texts(css("td:last-child")) == ["$0.00 expected", "$40.00 expected", "$18.00"]
    tab.click("Customer")
    expect customers(tab) == ["Ann", "bo", "Zoë"]
    tab.click("Bill")
    expect customers(tab) == ["bo", "Zoë", "Ann"]
  })
}

test "a ticket is found by its name or number, and by its phone only at the counter"
    with test_tabs {
  play(() => {
    shop = open_shop()
    fill(shop)
    (counter, bench) = (shop.cleo.open_tab("/tickets"), shop.max.open_tab("/tickets"))
    expect search_for(bench, "zoe") == ["Zoë"] and search_for(bench, "#102") == ["Ann"]
    for phone in ["555-0177", "5035550177"] {
      expect search_for(counter, phone) == ["Zoë"] and search_for(bench, phone).is_empty()
    }
  })
}

// ## On a shared computer

const dees_phone = "555-0188"

// Returns the counter's tab, at the call list.
fn shop_with_dee() -> BrowserTab {
  shop = open_shop()
  _ = shop.cleo.send(Server.tickets.check_in(intake_for("Dee", dees_phone), 100))
  _ = shop.check_in("Ann", 100)
  shop.cleo.open_tab("/calls")
}

fn shows_the_number(tab: BrowserTab) -> Bool { tab.screen().contains("0188") }

test "Back returns the counter to their search, and shows a mechanic none of it" with test_tabs {
  play(() => {
    tab = shop_with_dee()
    tab.click("Tickets")
    expect search_for(tab, dees_phone) == ["Dee"]
    tab.click("Dee")
    tab.back()
    expect tab.value("Search") == dees_phone and customers(tab) == ["Dee"]
    expect shows_the_number(tab)
    for link in ["Dee", "Calls", "Sign out"] { tab.click(link) }

    sign_in_by_form(tab, "Max", "a-password")
    var visited = List<Text>()
    for step in 0..8 {
      if step < 4 { tab.back() } else { tab.forward() }
      expect not shows_the_number(tab) and not tab.address().contains("0188")
      visited.push(Text(tab.address().cut('?').0))
    }

    expect visited[..4] == ["/calls", "/tickets/101", "/tickets", "/calls"]
  })
}
