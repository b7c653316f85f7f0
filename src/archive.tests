import test_tabs { BrowserTab, TabStorageArea, css }
import server/scenarios { TestClient, becomes_true, wait }
import ../share/worksheet { Worksheet }
import ./account { sign_in_by_form }
import ./main { play }
import ./people { end_session }
import ./shop { Shop, intake_for, open_shop }
import ./tickets

with scenarios

// Zoë has her bicycle back, without one repair that was cleared. Ann's is still being worked on.
fn fill(shop: Shop) {
  _ = shop.cleo.send(Server.tickets.check_in(intake_for("Zoë", "(503) 555-0177"), 100))
  shop.find(101, [("Tube", 18), ("Bell", 5)])
  shop.set_progress(101, "Tube", :done)
  shop.hand_back(101)
  shop.find(shop.check_in("Ann", 100), [("Chain", 40), ("Wheel", 150)])
  _ = shop.check_in("bo", 100)
}

fn customers(tab: BrowserTab) -> List<Text> { tab.texts(css(".row-link")) }

fn search_for(tab: BrowserTab, words: Str) -> List<Text> {
  tab.type("Search", words)
  wait(2s)
  customers(tab)
}

test "every ticket is listed with its status and its bill, newest first" with test_tabs {
  play(() => {
    shop = open_shop()
    fill(shop)
    tab = shop.cleo.open_tab("/tickets")
    expect customers(tab) == ["bo", "Ann", "Zoë"]
    expect tab.texts(css("td .badge")) == ["To look over", "Work to do", "Handed back"]
    expect tab.texts(css("td:last-child")) == ["$0.00 expected", "$40.00 expected", "$18.00"]
    tab.click("Customer")
    expect customers(tab) == ["Ann", "bo", "Zoë"]
    tab.click("Bill")
    expect customers(tab) == ["bo", "Zoë", "Ann"]
  })
}

test "a ticket is found by its name or number, and by its phone only at the counter"
    with test_tabs {
  play(() => {
    shop = open_shop()
    fill(shop)
    (counter, bench) = (shop.cleo.open_tab("/tickets"), shop.max.open_tab("/tickets"))
    expect search_for(bench, "zoe") == ["Zoë"] and search_for(bench, "#102") == ["Ann"]
    for phone in ["555-0177", "5035550177"] {
      expect search_for(counter, phone) == ["Zoë"] and search_for(bench, phone).is_empty()
    }
  })
}

test "a search is listed 25 at a time, and Back returns to its page" with test_tabs {
  play(() => {
    shop = open_shop()
    for i in 1..=30 { _ = shop.check_in("Pat {i}", 100) }
    _ = shop.check_in("Quin", 100)
    newest_first = List.filled_by(30, i => "Pat {30 - i}")
    tab = shop.cleo.open_tab("/tickets")
    expect search_for(tab, "Pat") == newest_first[..25]
    tab.click("Next page")
    expect customers(tab) == newest_first[25..]
    tab.click("Pat 5")
    tab.back()
    expect tab.value("Search") == "Pat" and customers(tab) == newest_first[25..]
  })
}

// ## Phone numbers

fn found_by(client: TestClient, search: Str) -> List<Text> {
  client.send(Server.archive.search(Query { search })).rows.map(row => row.customer).sorted()
}

test "a phone number is found however it was punctuated, but no country code is guessed" {
  play(() => {
    shop = open_shop()
    phones = [("Pat", "5035550177"), ("Quin", "(503) 555-0177"), ("Rae", "503.555.0199")]
    for (name, phone) in phones {
      _ = shop.cleo.send(Server.tickets.check_in(intake_for(name, phone), 100))
    }

    cases: List<(Text, List<Text>)> = [
      ("503-555-0177", ["Pat", "Quin"]),
      ("503.555.0177", ["Pat", "Quin"]),
      ("(503) 555-0177", ["Pat", "Quin"]),
      ("555-0177", ["Pat", "Quin"]),
      ("5035550177", ["Pat", "Quin"]),
      ("555-0199", ["Rae"]),
      ("Pat 555-0177", ["Pat"]),
      ("+1-503-555-0177", []),
      (".", ["Rae"]),
    ]
    for (search, names) in cases {
      expect found_by(shop.cleo, search) == names and found_by(shop.max, search).is_empty()
    }
  })
}

table Mark  | text: Str {
  nothing   | ""
  dash      | "-"
  long_dash | "–"
  dot       | "."
  open      | "("
  close     | ")"
  plus      | "+"
}

// Each digit comes after a mark. With only two digits to choose from, numbers often overlap.
type Written = List<(Mark, Bool)> where 1 <= it.size <= 10

fn written(number: Written) -> Text {
  number.map(((mark, is_seven)) => "{mark.text}{if is_seven { 7 } else { 5 }}").join("")
}

fn is_found(phone: Str, search: Str) -> Bool {
  ticket = Ticket {
    details: intake_for("Ann").details,
    worksheet: Worksheet { limit: 0 },
    checked_in: Clock.now(),
  }

  has_words(101, ticket, phone, words_of(Query { search }))
}

test "a number is found just if its digits are together in the phone's, whatever the marks" (
  phone: Written,
  typed: Written,
  last: Mark,
) {
  (saved, wanted) = (phone.map(it => it.1), typed.map(it => it.1))
  var is_there = false
  for start in 0..=saved.size - wanted.size {
    if saved[start..start + wanted.size] == wanted { is_there = true }
  }

  expect is_found(written(phone), "{written(typed)}{last.text}") == is_there
  expect not is_found(written(phone), "{written(typed)}x")
}

test "marks are ignored only in a phone number, and only with a digit" {
  expect is_found("555-0142", "101") and not is_found("555-0142", "1-01")
  expect is_found("555-0142", "-") and not is_found("5550142", each("-", "()", "+", "555/0142"))
}

fn has_the_tables_words(search: Str) -> Bool {
  query = Query { search }
  words_of(query).values().flat_map(words => words).sorted() == query.search_words().sorted()
}

test "a search has the same words as the data table would give it" (search: Text) {
  expect has_the_tables_words(search) and has_the_tables_words("{search} É \"a b\" e {search}")
}

test "every character parts words just as it does for the data table" {
  for code in 0..=0x3000 {
    expect has_the_tables_words("a{Char.of(code) else panic("not a surrogate")}b")
  }
}

// ## On a shared computer

const dees_phone = "555-0188"

// The tab is the counter's.
fn shop_with_dee() -> (Shop, BrowserTab) {
  shop = open_shop()
  _ = shop.cleo.send(Server.tickets.check_in(intake_for("Dee", dees_phone), 100))
  _ = shop.check_in("Ann", 100)
  tab = shop.cleo.open_tab("/calls")
  (shop, tab)
}

fn shows_the_number(tab: BrowserTab) -> Bool { tab.screen().contains("0188") }

test "Back returns the counter to their search, and shows a mechanic none of it" with test_tabs {
  play(() => {
    (_, tab) = shop_with_dee()
    tab.click("Tickets")
    expect search_for(tab, dees_phone) == ["Dee"]
    tab.click("Dee")
    tab.back()
    expect tab.value("Search") == dees_phone and customers(tab) == ["Dee"]
    expect shows_the_number(tab)
    for link in ["Dee", "Calls", "Sign out"] { tab.click(link) }

    sign_in_by_form(tab, "Max", "a-password")
    var visited = List<Text>()
    for step in 0..6 {
      if step < 3 { tab.back() } else { tab.forward() }
      expect not shows_the_number(tab) and not tab.address().contains("0188")
      visited.push(Text(tab.address().cut('?').0))
    }

    expect visited[..3] == ["/tickets/101", "/tickets", "/calls"]
  })
}

type Move = search(is_phone: Bool) | sort | open_ticket | go_to_tickets | back | reload
type Moves = List<Move> where it.size <= 5
type Leaving = signs_out | session_ends | signs_out_elsewhere

fn is_at_tickets(tab: BrowserTab) -> Bool { tab.address().cut('?').0 == "/tickets" }

// The counter gets each step's own search back, and the next person finds none of them anywhere.
fn try_a_shared_tab(moves: [Move], leaving: Leaving) {
  (shop, tab) = shop_with_dee()
  tab.click("Tickets")
  var steps: List<Text> = ["", ""], at = 1  // What was searched for at each step of the history.
  for move in moves {
    match move {
      :search(is_phone) if is_at_tickets(tab) => {
        steps[at] = if is_phone { dees_phone } else { "dee 0188" }
        _ = search_for(tab, steps[at])
      }
      :sort if is_at_tickets(tab) => tab.click("Customer")
      :open_ticket | :go_to_tickets if is_at_tickets(tab) == (move is :open_ticket) => {
        tab.click(if move is :open_ticket { "Dee" } else { "Tickets" })
        at += 1
        steps = steps[..at] + [""]
      }
      :back if at > 1 => {
        tab.back()
        at -= 1
      }
      :reload => tab.reload()
      else => {}
    }

    expect not tab.address().contains("0188")
    if is_at_tickets(tab) {
      expect tab.value("Search") == steps[at]
      expect customers(tab).size == (if steps[at].is_empty() { 2 } else { 1 })
    }
  }

  match leaving {
    :signs_out => tab.click("Sign out")
    :session_ends => end_session("Cleo")
    :signs_out_elsewhere => shop.cleo.open_tab("/calls").click("Sign out")
  }

  expect becomes_true(5s, () => tab.is_visible("Sign in")) and not shows_the_number(tab)
  sign_in_by_form(tab, "Max", "a-password")
  for step in 0..at + steps.size {
    if step > at { tab.forward() } else if step > 0 { tab.back() }
    expect not shows_the_number(tab) and not is_stored(tab)
  }
}

fn is_stored(tab: BrowserTab) -> Bool {
  TabStorageArea.all.any(area => {
    tab.stored_keys(area).any(key => tab.stored(area, key) is some(text) and text.contains("0188"))
  })
}

test "a search is its own person's, whatever they do next" (moves: Moves, leaving: Leaving)
    with test_tabs {
  set_time_limit(2m)
  play(() => try_a_shared_tab([Move.search(true)] + moves, leaving))
}

test "each step of the history keeps its search, until someone else signs in" with test_tabs {
  leaving = each(Leaving.all)
  moves: List<Move> = [
    :search(true), :open_ticket, :go_to_tickets, :search(false), :reload, :back, :back,
  ]
  play(() => try_a_shared_tab(moves, leaving))
}
