// A ticket is one bicycle's stay in the shop.
import ../share/stage { Stage }
import ../share/worksheet { Worksheet }

pub type CustomerName = Text
  where not it.is_blank() and it.char_count() <= 80, "Enter a name of up to 80 characters."

pub type Phone = Text
  where it.size <= 40 and it.bytes.count(byte => byte.is_digit()) >= 5, "Enter a phone number."

pub type Bicycle = Text
  where not it.is_blank() and it.char_count() <= 80, "Describe the bicycle in up to 80 characters."

// What's jotted down at check-in or during a call. Unlike a repair's Words, it binds nobody.
pub type Remark = Text where it.char_count() <= 500, "Keep this to 500 characters."

// `request` is what the customer brought the bicycle in for.
pub data Details { customer: CustomerName, bicycle: Bicycle, request: Remark = "" }

// How far someone got with a call that hasn't brought an answer.
pub type Reach = dialing | no_answer | left_message

pub data Attempt { reach: Reach, user_id: Text, at: Moment }

pub data Ticket {
  details: Details,
  worksheet: Worksheet,
  checked_in: Moment,
  handed_back: Moment? = none,

  // These two are none while no call is needed.
  waiting_since: Moment? = none,
  last_attempt: Attempt? = none,

  // A mechanic has recorded "Nothing else found".
  has_found_nothing_else: Bool = false,
}

pub fn Ticket.is_looked_over(self) -> Bool {
  // The stage and the rule for "Nothing else found" both call this.
  claim result
    == (@has_found_nothing_else
      or @worksheet.repairs.count(it => it.is_booked) < @worksheet.repairs.size)

  @has_found_nothing_else or @worksheet.repairs.any(repair => not repair.is_booked)
}

pub fn Ticket.stage(self) -> Stage { stage.of(@worksheet, @is_looked_over()) }

pub fn Ticket.needs_call(self) -> Bool {
  // The call list and its rule both call this, so only this claim would notice a slip in it.
  claim result == (@handed_back is none and stage.has_question(@worksheet))

  @handed_back is none and not stage.to_ask(@worksheet).is_empty()
}

pub fn Ticket.end_wait(edit self) { (@waiting_since, @last_attempt) = (none, none) }
