// One repair that a mechanic has found or the counter has booked, and what the customer has said
// about it.
import bytes { Bytes, InStore }
import ./money { Amount, Money }

pub type Title = Text
  where not it.is_blank() and it.char_count() <= 80, "Name the repair in up to 80 characters."

// What to tell the customer about a repair, which their yes covers exactly. Saved rows and requests
// have these in fields that are named `note`.
pub type Words = Text where it.char_count() <= 500, "Keep this to 500 characters."

// A yes holds the price and the words that the caller saw.
pub type Answer = not_asked | yes(price: Amount, note: Words) | no | undecided

pub type Progress = not_started | started | done

pub data Repair {
  key id: Text,
  title: Title,
  note: Words = "",
  price: Amount,
  answer: Answer = :not_asked,
  progress: Progress = :not_started,

  // An edit stopped the work, so the bicycle may be in pieces. The repair counts as not begun.
  is_stopped_part_way: Bool = false,

  // It began with a yes at the counter, whatever has been answered since.
  is_booked: Bool = false,

  // The last price of a repair that's on the house, and none for any other.
  waived_price: Amount? = none,
}
  where progress is :not_started
      or (not is_stopped_part_way and (answer is :not_asked or covers(answer, price, note))),
    waived_price is none or price == 0

// What's typed about a repair when it's found, booked or edited.
pub data Terms { title: Title, price: Amount, note: Words = "" }

pub fn Repair.terms(self) -> Terms { Terms { title: @title, price: @price, note: @note } }

pub fn covers(answer: Answer, price: Amount, words: Str) -> Bool {
  answer is :yes(agreed, heard) and price <= agreed and words == heard
}

pub fn Repair.has_begun(self) -> Bool { @progress is not :not_started }

pub fn Repair.is_on_the_house(self) -> Bool { @waived_price is not none }

pub fn Repair.can_be_renamed_or_removed(self) -> Bool {
  not @has_begun() and not @is_stopped_part_way and @answer is :not_asked
}

// How much of the limit this repair has used for good, since work on it began without a call.
pub fn Repair.committed(self) -> Money {
  if @has_begun() and @answer is :not_asked { @price } else { 0 }
}

// What a mechanic goes by in putting a repair back together, which they may do whatever the
// customer has answered.
pub fn Repair.apart_from_answer(self) -> Repair { Repair { ..self, answer: :not_asked } }

// ## Repairs that were saved before a yes held its words

pub Repair is Bytes<InStore> {
  version = 2

  // Such a yes covers the words that its repair has now.
  fn upgrade(take old: RepairV1) -> Repair {
    answer: Answer = match old.answer {
      :not_asked => :not_asked
      :yes(price) => :yes(price, old.note)
      :no => :no
      :undecided => :undecided
    }

    Repair {
      id: old.id,
      title: old.title,
      note: old.note,
      price: old.price,
      answer,
      progress: old.progress,
    }
  }
}

type AnswerV1 = not_asked | yes(Amount) | no | undecided

data RepairV1 {
  key id: Text,
  title: Title,
  note: Words = "",
  price: Amount,
  answer: AnswerV1 = :not_asked,
  progress: Progress = :not_started,
}
  where progress is :not_started
    or answer is :not_asked
    or (answer is :yes(agreed) and price <= agreed)

pub RepairV1 is Bytes<InStore>
