// What the scenes share: a shop with its staff, and short ways to do their everyday jobs.
import calls { Edit, ExportCall, Seen }
import test_tabs { BrowserTab, css, role }
import server/scenarios { TestClient, becomes_true, wait }
import ../share/call { Call, Reply, Verdict, quote }
import ../share/money { Amount }
import ../share/repair { Progress, Repair, Terms }
import ../share/stage { Stage }
import ./account { sign_in_by_form }
import ./board
import ./callbacks
import ./people { end_session, invited }
import ./repairs
import ./ticket { Details }
import ./tickets { Intake, ShownTicket }

// Cleo is at the counter, and Max is a mechanic.
pub data Shop { cleo: TestClient, max: TestClient }

pub fn open_shop() -> Shop {
  Shop { cleo: invited("Cleo", :counter).0, max: invited("Max", :mechanic).0 }
}

pub fn intake_for(customer: Str, phone: Str = "555-0142") -> Intake {
  Intake { details: Details { customer, bicycle: "{customer}'s bicycle" }, phone }
}

// Returns the ticket's number.
pub fn Shop.check_in(self, customer: Str, limit: Amount, booked: [(Str, Amount)] = []) -> Int {
  jobs = booked.map(((title, price)) => Terms { title, price })
  @cleo.send(Server.tickets.check_in(intake_for(customer), limit, jobs))
}

pub fn Shop.ticket(self, number: Int) -> ShownTicket { @cleo.send(Server.tickets.one(number)) }

pub fn Shop.book(self, number: Int, title: Str, price: Amount, note: Str = "") {
  @cleo.send(Server.tickets.book(number, Terms { title, price, note }))
}

// The bicycle's column in the workshop.
pub fn Shop.column(self, number: Int) -> Stage? {
  @max.send(Server.board.workshop()).first_where(card => card.number == number)?.stage
}

// Adds each repair at the end of the list.
pub fn Shop.find(self, number: Int, findings: [(Str, Amount)]) {
  for (title, price) in findings {
    @max.send(Server.repairs.add(number, Terms { title, price }, none))
  }
}

pub fn Shop.repair(self, number: Int, title: Str) -> Repair {
  repairs = @ticket(number).worksheet.repairs
  copy (repairs.first_where(repair => repair.title == title) else panic("no such repair"))
}

pub fn Shop.set_progress(self, number: Int, title: Str, progress: Progress) {
  @max.send(Server.repairs.set_progress(number, Seen.of(@repair(number, title)), progress))
}

// Makes up an edit of the repair as it is now, for someone to send. It changes only what's given.
pub fn Shop.revising(
  self,
  number: Int,
  title: Str,
  name: Str? = none,
  price: Amount? = none,
  words: Str? = none,
) -> ExportCall<Terms> {
  repair = @repair(number, title)
  now = Terms {
    title: name else title,
    price: price else repair.price,
    note: words else repair.note,
  }

  Server.repairs.revise(number, repair.id, Edit.of(repair.terms(), now))
}

pub fn Shop.rename(self, number: Int, title: Str, name: Str) {
  _ = @max.send(@revising(number, title, name: name))
}

pub fn Shop.reprice(self, number: Int, title: Str, price: Amount) {
  _ = @max.send(@revising(number, title, price: price))
}

pub fn Shop.reword(self, number: Int, title: Str, words: Str) {
  _ = @max.send(@revising(number, title, words: words))
}

// Makes up a removal in the same way.
pub fn Shop.removing(self, number: Int, title: Str) -> ExportCall<()> {
  Server.repairs.remove(number, Seen.of(@repair(number, title)))
}

pub fn Shop.remove(self, number: Int, title: Str) { @max.send(@removing(number, title)) }

// The same for "Put back together".
pub fn Shop.putting_back(self, number: Int, title: Str) -> ExportCall<()> {
  Server.repairs.put_back_together(number, Seen.of(@repair(number, title).apart_from_answer()))
}

// The same for "On the house".
pub fn Shop.giving(self, number: Int, title: Str) -> ExportCall<()> {
  Server.repairs.put_on_the_house(number, Seen.of(@repair(number, title)))
}

pub fn Shop.give(self, number: Int, title: Str) { @max.send(@giving(number, title)) }

pub fn Shop.hand_back(self, number: Int) {
  @cleo.send(Server.tickets.hand_back(number, Seen.of(@ticket(number).worksheet)))
}

// Makes up a call from the ticket as it is now, for someone to send.
pub fn Shop.call(
  self,
  number: Int,
  answers: [(Str, Verdict)],
  limit: Amount? = none,
) -> ExportCall<()> {
  sheet = @ticket(number).worksheet
  replies = answers.map(((title, verdict)) => {
    repair = @repair(number, title)
    Reply { repair_id: repair.id, title, price: repair.price, note: repair.note, verdict }
  })

  outcome = Call { replies, limit: limit else sheet.limit }
  Server.callbacks.record(number, Seen.of(quote(sheet)), outcome, "")
}

// Ends the session of someone who has this tab open, and has them sign in again after `meanwhile`.
pub fn while_signed_out(tab: BrowserTab, name: Str, meanwhile: fn()) {
  end_session(name)
  expect becomes_true(5s, () => tab.is_visible("Your session has ended."))
  meanwhile()
  sign_in_by_form(tab, name, "a-password")
  wait(1s)
}

// ## Tickets that several files start from

// The chain fits Ann's limit of $100, and the other three need a call.
pub fn anns_ticket(shop: Shop) -> Int {
  number = shop.check_in("Ann", 100)
  shop.find(number, [("Chain", 40), ("Wheel", 150), ("Tape", 70), ("Bell", 5)])
  number
}

// Neither repair has an answer, and the bell waits behind the wheel.
pub fn new_wheel_and_bell(shop: Shop) -> Int {
  number = shop.check_in("Ann", 100)
  wheel = Terms { title: "Rear wheel", price: 150, note: "New wheel" }
  shop.max.send(Server.repairs.add(number, wheel, none))
  shop.find(number, [("Bell", 5)])
  number
}

// ## Using the page

pub fn add_by_form(tab: BrowserTab, title: Str, price: Str) {
  tab.type("Repair", title)
  tab.type("Price", price)
  tab.click("Add repair")
}

// ## Reading the page

// Each repair's title, price and standing, as they're shown.
pub fn read_repairs(tab: BrowserTab) -> List<Text> {
  read_rows(tab, [".repair strong", ".repair .price", ".repair .standing"], ", ")
}

pub fn read_spending(tab: BrowserTab) -> List<Text> {
  tab.texts(css(".limit p > *")) + read_rows(tab, [".spending dt", ".spending dd"], " ")
}

// Whether a press has just been stopped, for a change that the person may have missed.
pub fn says_it_changed(tab: BrowserTab) -> Bool {
  tab.texts(role(:alert)).any(text => text.contains("changed"))
}

// Each selector matches one element in every row.
pub fn read_rows(tab: BrowserTab, selectors: [Str], separator: Str) -> List<Text> {
  columns = selectors.map(selector => tab.texts(css(selector)))
  expect columns.all(column => column.size == columns[0].size)
  List.filled_by(columns[0].size, row => columns.map(column => copy column[row]).join(separator))
}
