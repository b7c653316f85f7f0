// What the server saves, and the rules that it follows. Rows are held in memory, and each change is
// synced to a log on disk before the reply is sent.
import server/members
import server/private_rows { Private }
import server/saved_state
import server/store
import ../share/worksheet { Worksheet }
import ./change_rules
import ./history { Entry }
import ./roles { Role }
import ./ticket { Phone, Ticket }

// A form shows the message that follows each `where`.
pub type UserName = Text
  where not it.is_blank() and it.char_count() <= 100, "Enter a name of up to 100 characters."

pub type State {
  // By user id. Show these to others, and not email addresses.
  pub names: store.Table<Text, UserName> = store.Table(),

  // By the number on the bicycle's tag.
  pub tickets: store.Table<Int, Ticket, store.InMemory, TicketIndexes> = store.Table(),
  pub phones: store.Table<Int, Private<Phone>> = store.Table(),  // by ticket
  pub history: store.Table<(Int, Int), Entry> = store.Table(),   // by ticket, and then in order
}

pub State is store.Tables

pub data TicketIndexes { in_shop: store.Index<Moment> }

pub TicketIndexes is store.Indexes<Int, Ticket> {
  fn add_keys(edit self, _number: Int, ticket: Ticket) {
    if ticket.handed_back is none { @in_shop.add(ticket.checked_in) }
  }
}

pub const database = saved_state.Database<State>.new()

// Users sign in with an email address that they've shown is theirs. Their session is in a cookie.
pub const store_options: saved_state.Options = saved_state.Options {
  members: members.Options {
    token_transport: :cookie,
    names: :confirmed_emails,
    top_role: Role.owner.rank(),  // so that an owner who leaves can be removed by another
  },
}

pub State is saved_state.Stored {
  keeps_members = true
  keeps_jobs = true
  staff_role = Role.owner.rank()  // The lowest rank for an export that takes `Staff`.

  // This runs after every change, whichever mutation made it. If a rule is broken, nothing is
  // saved, and the log names the first one that was.
  //
  // Each rule takes two lines, which do different jobs. `keeps_rule` tests the change that's being
  // saved, in the running server. `proved require` never runs, and has `stet prove` show that no
  // mutation can fail that test. So the proof finds a slip before a user gets an error 500, and the
  // test still keeps it off the disk in a build that wasn't proved.
  fn rules(before: State, after: State, edit tx: saved_state.Tx) {
    // A new table won't compile until it's listed here, so that its rules aren't forgotten.
    State { names: _, tickets, phones: _, history } = after

    // These four keep the record. They aren't in a function like the other subjects, since `rules`
    // passes the proofs on to each mutation only if it has a `proved require` of its own.
    tickets_are_never_deleted = tx.keeps_rule(
      "a ticket is never deleted",
      tickets.all_changes(before.tickets, (_, _, ticket) => ticket is not none),
    )
    proved require tickets_are_never_deleted

    closed_tickets_never_change = tx.keeps_rule(
      "a ticket never changes once it's handed back",
      tickets.all_old_rows(before.tickets, ticket => ticket.handed_back is none),
    )
    proved require closed_tickets_never_change

    is_recorded = tickets.all_changes(before.tickets, (number, _, _) => {
      history.count_under(number) > before.history.count_under(number)
    })

    changes_go_in_the_history =
      tx.keeps_rule("every change to a ticket goes in its history", is_recorded)
    proved require changes_go_in_the_history

    is_honest = history.all_old_rows(before.history, _ => false)
      and history.all_new_values(before.history, entry => entry.user_id, id => id == tx.user_id)
    history_is_only_added_to =
      tx.keeps_rule("the history is only added to, and in one's own name", is_honest)
    proved require history_is_only_added_to

    guard_who_may_act(before, after, edit tx)
    guard_answers(before, after, edit tx)
    guard_prices(before, after, edit tx)
    guard_begun_work(before, after, edit tx)
    guard_stopped_work(before, after, edit tx)
  }

  // Unlike the rules above, these are also tested on the rows that another release saved.
  fn invariants(before: State, after: State, edit checks: saved_state.Checks) {
    is_listed = after.tickets.all_changes(before.tickets, (_, _, changed) => {
      ticket = changed else return true
      ticket.needs_call() == (ticket.waiting_since is not none)
    })

    call_list_is_right = checks.keeps_rule(
      "a customer is on the call list just when a repair is unanswered",
      is_listed,
    )
    proved require call_list_is_right

    ids_differ = after.tickets.all_new_values(
      before.tickets,
      ticket => ticket.worksheet,
      change_rules.has_distinct_ids,
    )
    repair_ids_are_distinct =
      checks.keeps_rule("no two of a ticket's repairs have the same id", ids_differ)
    proved require repair_ids_are_distinct

    // One ticket without a phone number would stop the whole call list.
    has_phone = after.tickets.all_changes(
      before.tickets,
      (number, was, _) => was is not none or after.phones.has(number),
    ) and after.phones.all_changes(before.phones, (_, _, phone) => phone is not none)
    every_ticket_has_a_phone = checks.keeps_rule("every ticket has a phone number", has_phone)
    proved require every_ticket_has_a_phone
  }
}

// ## The other rules, by subject

fn guard_who_may_act(before: State, after: State, edit tx: saved_state.Tx) {
  role = roles.with_rank(tx.role)

  only_own_name = after.names.all_changes(before.names, (id, _, _) => id == tx.user_id)
  only_owners_name_others =
    tx.keeps_rule("only an owner can set someone else's name", only_own_name or role.has(:accounts))
  proved require only_owners_name_others

  leaves_customers = after.phones.all_changes(before.phones, (_, _, _) => false)
    and after.tickets.all_new_values(
      before.tickets,
      ticket => (ticket.details, ticket.worksheet.limit, ticket.handed_back),
      _ => false,
    )
  only_the_counter_serves_customers = tx.keeps_rule(
    "only the counter can check a bicycle in or out, or change its details or its limit",
    role.has(:customers) or leaves_customers,
  )
  proved require only_the_counter_serves_customers

  only_mechanics_change_repairs = tx.keeps_rule(
    "only a mechanic can change a repair",
    role.has(:repairs)
      or all_worksheets(before, after, change_rules.has_same_repairs)
      or all_worksheets(before, after, change_rules.only_books),
  )
  proved require only_mechanics_change_repairs

  // A booking comes with a yes, so this also stops a mechanic from making one.
  only_the_counter_records_answers = tx.keeps_rule(
    "only the counter can record an answer",
    role.has(:customers) or all_worksheets(before, after, change_rules.has_same_answers),
  )
  proved require only_the_counter_records_answers

  is_inspected = after.tickets.all_changes(before.tickets, (_, was, changed) => {
    ticket = changed else return true
    if was?.has_found_nothing_else == true { return ticket.has_found_nothing_else }
    not ticket.has_found_nothing_else or (role.has(:repairs) and was?.is_looked_over() == false)
  })

  only_mechanics_find_nothing_else = tx.keeps_rule(
    "only a mechanic finds nothing else, on a bicycle that's still to look over, and that stands",
    is_inspected,
  )
  proved require only_mechanics_find_nothing_else
}

// What the customer has said, in a call or by booking a job.
fn guard_answers(before: State, after: State, edit tx: saved_state.Tx) {
  a_yes_is_to_what_was_listed = tx.keeps_rule(
    "a yes is for the price and the words that the repair had when it was given",
    all_worksheets(before, after, change_rules.agrees_only_to_what_was_listed),
  )
  proved require a_yes_is_to_what_was_listed

  answers_stay_with_their_repairs = tx.keeps_rule(
    "an answer stays with the repair that it was given for",
    all_worksheets(before, after, change_rules.keeps_answered_repairs),
  )
  proved require answers_stay_with_their_repairs

  finished_work_keeps_agreed_words = tx.keeps_rule(
    "a finished repair keeps the words of its yes",
    all_worksheets(before, after, change_rules.keeps_finished_words),
  )
  proved require finished_work_keeps_agreed_words

  only_bookings_are_labelled = tx.keeps_rule(
    "only a booking labels a repair as booked, and the label stays",
    all_worksheets(before, after, change_rules.keeps_booked_labels),
  )
  proved require only_bookings_are_labelled
}

fn guard_prices(before: State, after: State, edit tx: saved_state.Tx) {
  // The `where` on a Repair then keeps its price at $0.
  on_the_house_is_for_good = tx.keeps_rule(
    "a repair goes on the house at its last price, with no other change, and stays there",
    all_worksheets(before, after, change_rules.keeps_waived_prices),
  )
  proved require on_the_house_is_for_good

  finished_prices_never_rise = tx.keeps_rule(
    "a finished repair's price never goes up",
    all_worksheets(before, after, change_rules.raises_no_finished_price),
  )
  proved require finished_prices_never_rise

  no_price_rises_out_of_turn = tx.keeps_rule(
    "work under the limit doesn't go on at a higher price below an unanswered repair",
    all_worksheets(before, after, change_rules.raises_no_price_out_of_turn),
  )
  proved require no_price_rises_out_of_turn
}

// The `where` on a Repair and on a Worksheet also keep begun work within its yes, or the limit.
fn guard_begun_work(before: State, after: State, edit tx: saved_state.Tx) {
  only_approved_work_starts = tx.keeps_rule(
    "nobody starts a repair that isn't approved",
    all_worksheets(before, after, change_rules.starts_only_approved_work),
  )
  proved require only_approved_work_starts

  begun_repairs_stay_listed = tx.keeps_rule(
    "a repair that has begun isn't renamed, removed or given another answer",
    all_worksheets(before, after, change_rules.keeps_begun_repairs),
  )
  proved require begun_repairs_stay_listed

  leaves_idle = after.tickets.all_changes(before.tickets, (_, _, changed) => {
    ticket = changed else return true
    ticket.handed_back is none or ticket.worksheet.repairs.all(it => it.progress is not :started)
  })

  no_hand_back_during_a_repair =
    tx.keeps_rule("a bicycle isn't handed back during a repair", leaves_idle)
  proved require no_hand_back_during_a_repair
}

// A mark is the label "Stopped part-way".
fn guard_stopped_work(before: State, after: State, edit tx: saved_state.Tx) {
  stopping_work_marks_it = tx.keeps_rule(
    "work that an edit stops is marked",
    all_worksheets(before, after, change_rules.marks_stopped_work),
  )
  proved require stopping_work_marks_it

  marked_repairs_stay_listed = tx.keeps_rule(
    "a repair that's stopped part-way isn't renamed or removed",
    all_worksheets(before, after, change_rules.keeps_stopped_repairs),
  )
  proved require marked_repairs_stay_listed

  keeps_marks = after.tickets.all_changes(before.tickets, (number, old_ticket, new_ticket) => {
    (some(was), some(now)) = (old_ticket, new_ticket) else return true
    change_rules.unmarks_only_begun_repairs(was.worksheet, now.worksheet)
      or after.history.get((number, before.history.count_under(number)))?.events
        is some([:put_back_together(_)])
  })

  marks_stay_until_dealt_with =
    tx.keeps_rule("a mark stays until its repair is begun again or put back together", keeps_marks)
  proved require marks_stay_until_dealt_with

  leaves_whole = after.tickets.all_changes(before.tickets, (_, _, changed) => {
    ticket = changed else return true
    ticket.handed_back is none or ticket.worksheet.repairs.all(it => not it.is_stopped_part_way)
  })

  no_hand_back_in_pieces = tx.keeps_rule("a bicycle isn't handed back in pieces", leaves_whole)
  proved require no_hand_back_in_pieces
}

// Tests each worksheet that has changed. A new ticket's is compared with one that has no repairs.
fn all_worksheets(before: State, after: State, allows: fn(Worksheet, Worksheet) -> Bool) -> Bool {
  after.tickets.all_changes(before.tickets, (_, old_ticket, new_ticket) => {
    blank = Worksheet { limit: 0 }
    allows(old_ticket?.worksheet else blank, new_ticket?.worksheet else blank)
  })
}
