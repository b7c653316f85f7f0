// Where things are drawn, which only Chromium can tell.
import test_tabs { BrowserTab, css }
import server/scenarios
import ./main { play }
import ./shop { open_shop }

with scenarios

fn prices_line_up(tab: BrowserTab) -> Bool {
  ends = tab.bounding_boxes(css(".price")).map(box => box.x + box.width)
  ends.size == 5 and ends.all(end => (end - ends[0]).abs() < 0.5)
}

test "prices line up on the call screen and on the ticket, whatever buttons a row has"
    with test_tabs {
  set_time_limit(2m)
  play(() => {
    shop = open_shop()
    number = shop.check_in("Ann", 100, booked: [("Tune-up", 90), ("Tube", 5)])
    shop.find(number, [("Chain", 40), ("Bell", 5), ("Frame", 100_000)])
    shop.set_progress(number, "Tube", :done)
    for title in ["Tune-up", "Chain"] { shop.set_progress(number, title, :started) }
    shop.reprice(number, "Chain", 140)
    shop.reprice(number, "Tune-up", 95)
    shop.cleo.send(shop.call(number, [("Tune-up", :yes), ("Bell", :no)]))
    shop.give(number, "Tube")
    (call, bench) = (shop.cleo.open_tab("/calls/101"), shop.max.open_tab("/tickets/101"))
    expect bench.is_visible("Put back together: Tune-up") and bench.is_visible("Start Tune-up")
    call.click("Change the answer to Bell")
    for width in [1440, 1024, 940, 768] {
      for tab in [call, bench] {
        tab.resize(width, 900)
        expect prices_line_up(tab)
      }
    }
  })
}
