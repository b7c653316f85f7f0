// Every ticket that the shop has had, to search a page at a time.
import fields
import text_search
import extra/data_table { Query, ServerPage }
import server/backend { User }
import ../share/money { Money }
import ../share/stage { Stage }
import ../share/totals
import ./access
import ./state { State }
import ./ticket { Ticket }

// Once a bicycle is handed back, `stage` is none, and `bill` is final and no longer a forecast.
pub data Listing {
  number: Int,
  customer: Text,
  bicycle: Text,
  checked_in: Moment,
  stage: Stage?,
  bill: Money,
}

pub Listing is fields.Fields

fn Listing.new(number: Int, ticket: Ticket) -> Listing {
  (sheet, is_open) = (ticket.worksheet, ticket.handed_back is none)
  Listing {
    number,
    customer: ticket.details.customer,
    bicycle: ticket.details.bicycle,
    checked_in: ticket.checked_in,
    stage: if is_open { ticket.stage() } else { none },
    bill: if is_open { totals.of(sheet).expected_bill() } else { totals.bill(sheet) },
  }
}

export query search(user: User, db: State, query: Query) -> ServerPage<Listing> {
  words = query.search_words()
  tickets = access.all_tickets(db, user)

  // privacy.stet's proof can follow the phone numbers through a `map`, but not through a loop.
  is_match = tickets.map(((number, ticket)) => {
    words.is_empty() or has_words(number, ticket, access.phone(db, user, number) else "", words)
  })

  page_of_matches(tickets, is_match, query)
}

fn page_of_matches(
  tickets: [(Int, Ticket)],
  is_match: [Bool],
  query: Query,
) -> ServerPage<Listing> {
  var found = List<Listing>()
  for at, (number, ticket) in tickets {
    if is_match[at] { found.push(Listing(number, ticket)) }
  }

  // Any other column leaves them in order of their numbers, which is the order that they came in.
  order = query.order("-number")
  match order.field {
    "customer" => found.sort_by(listing => text_search.fold(listing.customer))
    "bill" => found.sort_by(listing => listing.bill)
    else => {}
  }

  if order.is_descending { found.reverse() }
  query.page_of(found)
}

// A phone number is found with its punctuation or without.
fn has_words(number: Int, ticket: Ticket, phone: Str, words: [Text]) -> Bool {
  digits = phone.bytes.filter(byte => byte.is_digit()).utf8_lossy()
  details = ticket.details
  text = text_search.fold("#{number} {details.customer} {details.bicycle} {phone} {digits}")
  words.all(word => text.contains(word))
}
