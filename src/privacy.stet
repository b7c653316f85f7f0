// Proves that no query's reply to a mechanic depends on a customer's phone number. Nothing calls
// this code. Add a function here for each new query that takes the State.
import extra/data_table { Query }
import server/backend { User }
import ../share/repair { Title }
import ./access
import ./account
import ./archive
import ./board
import ./callbacks
import ./history
import ./price_book
import ./roles
import ./state { State }
import ./ticket { Phone }
import ./tickets

// Some ticket's phone number is changed to this one.
pub data Swap { number: Int, phone: Phone }

type Outcome<T, E> = replied(T) | refused(E)

fn outcome<T, E>(reply: fn() -> T fails E) -> Outcome<T, E> {
  :replied(reply() catch refusal { return :refused(refusal) })
}

// Whether the swap makes no difference to what a mechanic is sent, even if that's a refusal.
inline fn is_hidden<T: Owned, E: Owned>(
  edit db: State,
  user: User,
  swap: Swap,
  ask: fn(State) -> T fails E,
) -> ProofOnly<Bool> {
  if roles.with_rank(user.role) is not :mechanic { return proof_only(true) }
  before = outcome(() => ask(db))
  db.phones.put(swap.number, access.sealed(swap.phone))
  after = outcome(() => ask(db))
  proof_only(identical(before, after))
}

pub fn not_in_a_ticket(edit db: State, user: User, swap: Swap, number: Int) -> ProofOnly<Bool>
    fails nothing {
  claim result

  is_hidden(edit db, user, swap, it => tickets.one(user, it, number))
}

pub fn not_in_a_history(edit db: State, user: User, swap: Swap, number: Int) -> ProofOnly<Bool>
    fails nothing {
  claim result

  is_hidden(edit db, user, swap, it => history.of_ticket(user, it, number))
}

pub fn not_in_a_call_sheet(edit db: State, user: User, swap: Swap, number: Int) -> ProofOnly<Bool>
    fails nothing {
  claim result

  is_hidden(edit db, user, swap, it => callbacks.sheet(user, it, number))
}

pub fn not_in_the_call_list(edit db: State, user: User, swap: Swap) -> ProofOnly<Bool>
    fails nothing {
  claim result

  is_hidden(edit db, user, swap, it => board.call_list(user, it))
}

pub fn not_in_the_workshop(edit db: State, user: User, swap: Swap) -> ProofOnly<Bool>
    fails nothing {
  claim result

  is_hidden(edit db, user, swap, it => board.workshop(user, it))
}

pub fn not_in_a_search(edit db: State, user: User, swap: Swap, query: Query) -> ProofOnly<Bool>
    fails nothing {
  claim result

  is_hidden(edit db, user, swap, it => archive.search(user, it, query))
}

pub fn not_in_a_suggestion(edit db: State, user: User, swap: Swap, typed: Title?) -> ProofOnly<Bool>
    fails nothing {
  claim result

  is_hidden(edit db, user, swap, it => price_book.suggest(user, it, typed))
}

pub fn not_in_an_account(edit db: State, user: User, swap: Swap) -> ProofOnly<Bool> fails nothing {
  claim result

  is_hidden(edit db, user, swap, it => account.me(user, it))
}
