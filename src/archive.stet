// Every ticket that the shop has had, to search a page at a time.
import fields
import text_search
import extra/data_table { Query, ServerPage }
import server/backend { User }
import ../share/money { Money }
import ../share/stage { Stage }
import ../share/totals
import ./access
import ./state { State }
import ./ticket { Ticket }

// Once a bicycle is handed back, `stage` is none, and `bill` is final and no longer a forecast.
pub data Listing {
  number: Int,
  customer: Text,
  bicycle: Text,
  checked_in: Moment,
  stage: Stage?,
  bill: Money,
}

pub Listing is fields.Fields

fn Listing.new(number: Int, ticket: Ticket) -> Listing {
  (sheet, is_open) = (ticket.worksheet, ticket.handed_back is none)
  Listing {
    number,
    customer: ticket.details.customer,
    bicycle: ticket.details.bicycle,
    checked_in: ticket.checked_in,
    stage: if is_open { ticket.stage() } else { none },
    bill: if is_open { totals.of(sheet).expected_bill() } else { totals.bill(sheet) },
  }
}

export query search(user: User, db: State, query: Query) -> ServerPage<Listing> {
  words = words_of(query)
  tickets = access.all_tickets(db, user)

  // privacy.stet's proof can follow the phone numbers through a `map`, but not through a loop.
  is_match = tickets.map(((number, ticket)) => {
    words.is_empty() or has_words(number, ticket, access.phone(db, user, number) else "", words)
  })

  page_of_matches(tickets, is_match, query)
}

fn page_of_matches(
  tickets: [(Int, Ticket)],
  is_match: [Bool],
  query: Query,
) -> ServerPage<Listing> {
  var found = List<Listing>()
  for at, (number, ticket) in tickets {
    if is_match[at] { found.push(Listing(number, ticket)) }
  }

  // Any other column leaves them in order of their numbers, which is the order that they came in.
  order = query.order("-number")
  match order.field {
    "customer" => found.sort_by(listing => text_search.fold(listing.customer))
    "bill" => found.sort_by(listing => listing.bill)
    else => {}
  }

  if order.is_descending { found.reverse() }
  query.page_of(found)
}

// The search's words, under the digits that they'd dial, or under none. A request can write the
// same digits in 100,000 ways, and this way each ticket is tried once for them all.
type SearchWords = Map<Text?, List<Text>>

fn words_of(query: Query) -> SearchWords {
  var words = SearchWords()

  // `query.search_words()` gives the same words, but takes seconds if there are that many.
  for word in Set.of(text_search.fold(query.search).words().list()) {
    is_number = word.bytes.any(byte => byte.is_digit())
      and word.bytes.all(byte => byte is '0'..='9' | '-' | '.' | '(' | ')' | '+')
    words.get_or_insert(if is_number { digits_of(word) } else { none }, []).push(word)
  }

  words
}

fn digits_of(text: Str) -> Text { text.bytes.filter(byte => byte.is_digit()).utf8_lossy() }

// A phone number is found however it was punctuated, when it was saved or in the search.
fn has_words(number: Int, ticket: Ticket, phone: Str, words: SearchWords) -> Bool {
  (details, digits) = (ticket.details, digits_of(phone))
  text = text_search.fold("#{number} {details.customer} {details.bicycle} {phone} {digits}")
  words.all((dialed, spellings) => {
    (dialed is some(wanted) and digits.contains(wanted))
      or spellings.all(word => text.contains(word))
  })
}
