// What a call does to a worksheet. The page uses this too, to show the outcome before it's saved.
import calls
import ./money { Amount }
import ./repair { Answer, Repair, Title, Words }
import ./worksheet { Worksheet, committed, max_repairs }

pub type Verdict = yes | no | undecided

// `title`, `price` and `note` are what was on the caller's screen when the customer answered.
pub data Reply { repair_id: Text, title: Title, price: Amount, note: Words, verdict: Verdict }

pub fn Reply.is_listed_on(self, sheet: Worksheet) -> Bool {
  sheet.repairs.any(repair => repair.id == @repair_id)
}

pub data Call { replies: List<Reply>, limit: Amount } where replies.size <= max_repairs

// All of a call is applied at once. One answer at a time, a yes could let a lesser repair through
// just before the customer's no to that was saved.
pub fn Call.applied_to(self, sheet: Worksheet) -> Worksheet {
  // So no call can leave work that has begun outside its yes or the limit.
  claim never panics

  // A call is refused only for a reason that the caller can be told.
  claim succeeds == is_in_order(self, sheet)

  // It sets the limit, and changes nothing else but answers.
  claim if succeeds {
    result.limit == @limit and result.repairs.size == sheet.repairs.size
  }

  claim if succeeds {
    every i, was in sheet.repairs {
      result.repairs[i] == Repair { ..was, answer: result.repairs[i].answer }
    }
  }

  // A repair that got no reply keeps its answer.
  claim if succeeds {
    every i, was in sheet.repairs {
      if every reply in @replies { reply.repair_id != was.id } { result.repairs[i] == was }
    }
  }

  // A new yes is one that the customer gave, to that repair, by the name, at the price and in the
  // words that the caller saw.
  claim if succeeds {
    every i, was in sheet.repairs {
      if result.repairs[i].answer is :yes(price, note) and was.answer != :yes(price, note) {
        any reply in @replies {
          reply == Reply { repair_id: was.id, title: was.title, price, note, verdict: :yes }
        }
      }
    }
  }

  // No answer is lost.
  claim if succeeds {
    every reply in @replies {
      every repair in result.repairs {
        if repair.id == reply.repair_id {
          match reply.verdict {
            :yes => repair.answer == :yes(reply.price, reply.note)
            :no => repair.answer is :no
            :undecided => repair.answer is :undecided
          }
        }
      }
    }
  }

  for reply in @replies { check_reply(sheet, reply) }
  if @replies.any(
    reply => @replies.any(other => other.repair_id == reply.repair_id and other != reply)
  ) {
    fail calls.invalid("A repair can have only one answer.")
  }

  begun = committed(sheet.repairs)
  if @limit < begun {
    fail calls.invalid("Work worth ${begun} has already begun under the limit.", field: "limit")
  }

  prove every repair in sheet.repairs {
    every reply in @replies {
      if reply.repair_id == repair.id { not repair.has_begun() }
    }
  }

  prove every repair in sheet.repairs {
    answered(repair, @replies).committed() == repair.committed()
  }

  Worksheet { limit: @limit, repairs: sheet.repairs.map(repair => answered(repair, @replies)) }
}

// No two replies disagree, each can still be taken, and the limit covers the work that has begun
// under it.
pub spec fn is_in_order(call: Call, sheet: Worksheet) -> Bool {
  (every reply in call.replies { is_answerable(sheet, reply) })
    and (every a in call.replies {
      every b in call.replies { a.repair_id != b.repair_id or a == b }
    })
    and call.limit >= sheet.repairs.sum(repair => {
      if repair.progress is :started | :done and repair.answer is :not_asked {
        repair.price
      } else {
        0
      }
    })
}

// The repair is still there, with the name, the price and the words that the caller saw, and
// nobody has started it.
spec fn is_answerable(sheet: Worksheet, reply: Reply) -> Bool {
  (any repair in sheet.repairs { repair.id == reply.repair_id }) and every repair in sheet.repairs {
    if repair.id == reply.repair_id {
      repair.title == reply.title
        and repair.price == reply.price
        and repair.note == reply.note
        and repair.progress is :not_started
    }
  }
}

fn check_reply(sheet: Worksheet, reply: Reply) {
  claim succeeds == is_answerable(sheet, reply)

  if not reply.is_listed_on(sheet) {
    fail calls.invalid("A mechanic has just removed one of those repairs.")
  }

  for repair in sheet.repairs {
    if repair.id != reply.repair_id { continue }
    if repair.title != reply.title {
      fail calls.invalid("“{reply.title}” is now “{repair.title}”. Ask the customer again.")
    }

    if repair.price != reply.price {
      fail calls.invalid("“{repair.title}” now costs ${repair.price}. Ask the customer again.")
    }

    if repair.note != reply.note {
      fail calls.invalid("The words for “{repair.title}” have changed. Ask the customer again.")
    }

    if repair.has_begun() {
      fail calls.invalid("Work on “{repair.title}” has already begun. Talk to the mechanic first.")
    }
  }
}

fn answered(repair: Repair, replies: [Reply]) -> Repair {
  reply = replies.first_where(reply => reply.repair_id == repair.id) else return repair
  Repair { ..repair, answer: reply.answer() }
}

fn Reply.answer(self) -> Answer {
  match @verdict {
    :yes => :yes(@price, @note)
    :no => :no
    :undecided => :undecided
  }
}

// What a caller goes by. It leaves out the words, the progress and the stops, so that a mechanic
// can get on with the work without interrupting a call. Each Reply has its own repair's words.
// This is only part of what stops a call, and `on_call` in site/src/decisions.stet has all of it.
pub data Quote { limit: Amount, repairs: List<Repair> }

pub fn quote(sheet: Worksheet) -> Quote {
  // A call is refused if the limit has changed, or a repair's name, price, place or answer.
  claim result.limit == sheet.limit and result.repairs.size == sheet.repairs.size
  claim every i, repair in sheet.repairs {
    told = result.repairs[i]
    told.id == repair.id
      and told.title == repair.title
      and told.price == repair.price
      and told.answer == repair.answer
  }

  repairs = sheet.repairs.map(repair => Repair {
    ..repair,
    note: "",
    progress: :not_started,
    is_stopped_part_way: false,
  })

  Quote { limit: sheet.limit, repairs }
}
