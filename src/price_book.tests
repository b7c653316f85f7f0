import test_tabs { BrowserTab, css }
import server/scenarios { wait }
import ../share/money { Amount, Money }
import ./main { play }
import ./shop { Shop, open_shop, read_repairs, read_rows }

fn finish(shop: Shop, title: Str, price: Amount) {
  number = shop.check_in("Ann", 500)
  shop.find(number, [(title, price)])
  shop.set_progress(number, title, :done)
}

test "a finished repair is suggested at its latest price, and picking it fills in the form"
    with scenarios, test_tabs {
  play(() => {
    shop = open_shop()
    finish(shop, "new  chain", 35)
    finish(shop, "New chain", 38.50)
    finish(shop, "Bell", 5)
    shop.find(shop.check_in("Bo", 500), [("Chainring", 70)])

    tab = shop.max.open_tab("/tickets/{shop.check_in("Cy", 100)}")
    tab.type("Repair", "chain".repeat(20))
    wait(1s)
    expect tab.count(css("[role=option]")) == 0
    tab.type("Repair", "cha")
    wait(1s)
    expect tab.texts(css("[role=option] span")) == ["New chain", "$38.50"]
    tab.click(css("[role=option]"))
    tab.click("Add repair")
    expect read_repairs(tab) == ["New chain, $38.50, Within the limit"]
    expect tab.value("Repair") == "" and tab.value("Price") == ""
  })
}

test "a repair that was on the house is suggested at its last price" with scenarios, test_tabs {
  play(() => {
    shop = open_shop()
    finish(shop, "Cable", 7)
    number = shop.check_in("Bo", 0)
    shop.find(number, [("Cable", 8)])
    shop.give(number, "Cable")
    shop.set_progress(number, "Cable", :done)
    shop.hand_back(number)

    tab = shop.max.open_tab("/tickets/{shop.check_in("Cy", 100)}")
    tab.type("Repair", "Cab")
    wait(1s)
    expect tab.texts(css("[role=option] span")) == ["Cable", "$8.00"]
    tab.click(css("[role=option]"))
    tab.click("Add repair")
    expect read_repairs(tab) == ["Cable, $8.00, Within the limit"]
  })
}

fn suggested(tab: BrowserTab, typed: Str) -> List<Text> {
  tab.type("Repair", typed)
  wait(1s)
  read_rows(tab, ["[role=option] span:first-child", "[role=option] span:last-child"], " ")
}

test "six repairs are suggested at most, and only from the newest 300 tickets"
    with scenarios, test_tabs {
  set_time_limit(2m)
  play(() => {
    shop = open_shop()
    number = shop.check_in("Ann", 100)
    for i in 1..=7 {
      shop.find(number, [("Spoke {i}", Amount(Money.units(i * 100)))])
      shop.set_progress(number, "Spoke {i}", :done)
    }

    first_six = List.filled_by(6, i => "Spoke {i + 1} ${i + 1}.00")
    expect suggested(shop.max.open_tab("/tickets/101"), "Spoke") == first_six
    for _ in 0..299 { _ = shop.check_in("Bo", 100) }
    expect suggested(shop.max.open_tab("/tickets/102"), "Spoke") == first_six
    _ = shop.check_in("Cy", 100)
    expect suggested(shop.max.open_tab("/tickets/103"), "Spoke").is_empty()
  })
}
