// What the scenes share: a shop with its staff, and short ways to do their everyday jobs.
import test_tabs { BrowserTab, css }
import server/scenarios { TestClient }
import ../share/money { Amount }
import ./people { invited }
import ./ticket { Details }
import ./tickets { Intake, ShownTicket }

// Cleo is at the counter, and Max is a mechanic.
pub data Shop { cleo: TestClient, max: TestClient }

pub fn open_shop() -> Shop {
  Shop { cleo: invited("Cleo", :counter).0, max: invited("Max", :mechanic).0 }
}

pub fn intake_for(customer: Str, phone: Str = "555-0142") -> Intake {
  Intake { details: Details { customer, bicycle: "{customer}'s bicycle" }, phone }
}

// Returns the ticket's number.
pub fn Shop.check_in(self, customer: Str, limit: Amount) -> Int {
  @cleo.send(Server.tickets.check_in(intake_for(customer), limit))
}

pub fn Shop.ticket(self, number: Int) -> ShownTicket { @cleo.send(Server.tickets.one(number)) }

// ## Reading the page

// Each repair's title, price and standing, as they're shown.
pub fn read_repairs(tab: BrowserTab) -> List<Text> {
  read_rows(tab, [".repair strong", ".repair .price", ".repair .standing"], ", ")
}

pub fn read_spending(tab: BrowserTab) -> List<Text> {
  tab.texts(css(".limit p > *")) + read_rows(tab, [".spending dt", ".spending dd"], " ")
}

// Each selector matches one element in every row.
pub fn read_rows(tab: BrowserTab, selectors: [Str], separator: Str) -> List<Text> {
  columns = selectors.map(selector => tab.texts(css(selector)))
  expect columns.all(column => column.size == columns[0].size)
  List.filled_by(columns[0].size, row => columns.map(column => copy column[row]).join(separator))
}
