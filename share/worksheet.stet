// Works out which of a bicycle's repairs may go ahead, and which need a call. That's never saved,
// but follows from the limit, the order and the answers, so it can't fall out of step with them.
import ./money { Amount, Money }
import ./repair { Repair }

pub const max_repairs = 100

// The most important repair is first.
pub data Worksheet { limit: Amount, repairs: List<Repair> = [] }
  where repairs.size <= max_repairs and committed(repairs) <= limit

pub fn committed(repairs: [Repair]) -> Money { repairs.sum(repair => repair.committed()) }

pub table Standing | is_approved: Bool | is_unanswered: Bool {
  cleared          | true              | false  // It fits the limit.
  agreed           | true              | false  // The customer said yes.
  held             | false             | false  // They said yes, but one above is unanswered.
  declined         | false             | false
  over_limit       | false             | true
  queued           | false             | true  // One above is unanswered.
  price_rose       | false             | true  // It now costs more than they said yes to.
  reworded         | false             | true  // They said yes to other words.
  undecided        | false             | true
}

// The claims below go by those columns, so they wouldn't notice a slip in one.
claim every standing: Standing {
  standing.is_approved == (standing is :cleared | :agreed)
    and standing.is_unanswered == (standing is not :cleared | :agreed | :held | :declined)
}

pub data Line { repair: Repair, standing: Standing }

// What this repair takes out of the limit.
pub fn Line.unasked_cost(self) -> Money {
  if @standing is :cleared { @repair.price } else { 0 }
}

// Gives each repair its standing, in order of importance.
pub fn Worksheet.lines(self) -> List<Line> {
  claim never panics

  claim result.size == @repairs.size
  claim every i in 0..result.size { result[i].repair == @repairs[i] }

  // Repairs that are cleared without a call never total more than the limit.
  claim result.sum(line => line.unasked_cost()) <= @limit

  // A lesser repair never jumps an unanswered one. Only work that has already begun goes on.
  claim every later in 0..result.size {
    every earlier in 0..later {
      if result[earlier].standing.is_unanswered and result[later].standing.is_approved {
        @repairs[later].progress is :started | :done
      }
    }
  }

  // Once the customer has spoken, a repair goes ahead only on a yes to its exact words, and
  // to at least its price.
  claim every line in result {
    match line.repair.answer {
      :not_asked => line.standing is :cleared | :over_limit | :queued
      :yes(seen, _) if line.repair.price > seen => line.standing is :price_rose
      :yes(_, heard) if line.repair.note != heard => line.standing is :reworded
      :yes(_, _) => line.standing is :agreed | :held
      :no => line.standing is :declined
      :undecided => line.standing is :undecided
    }
  }

  // Work that has begun is always approved.
  claim every line in result {
    line.repair.progress is :not_started or line.standing.is_approved
  }

  // A repair that's on the house takes none of the limit, and its price is never in its way.
  claim every line in result {
    if line.repair.waived_price is not none {
      line.unasked_cost() == 0
        and line.repair.committed() == 0
        and line.standing is not :over_limit | :price_rose
    }
  }

  // Nobody is called for nothing. A repair waits only if it doesn't fit, or one above is
  // unanswered.
  claim every line in result {
    if line.standing is :over_limit {
      result.sum(other => other.unasked_cost()) + line.repair.price > @limit
    }
  }

  claim every later in 0..result.size {
    if result[later].standing is :queued | :held {
      any earlier in 0..later { result[earlier].standing.is_unanswered }
    }
  }

  // Each standing follows from the repairs above, and from the work that has begun.
  claim every at in 0..result.size {
    result[at].standing == standing_below(self, result[..at], @repairs[at])
  }

  var lines = List<Line>(), room: Money = @limit - committed(@repairs), is_blocked = false
  for at, repair in @repairs {
    invariant room >= 0
    invariant lines.sum(line => line.unasked_cost()) + committed(@repairs) + room
      == @limit + @repairs[..at].sum(done => done.committed())
    invariant is_blocked == (any i in 0..lines.size { lines[i].standing.is_unanswered })
    invariant room == @limit - committed(@repairs) - lines.sum(set_aside)
    invariant every i in 0..lines.size {
      lines[i].standing == standing_below(self, lines[..i], @repairs[i])
    }

    invariant every line in lines {
      if line.standing is :over_limit { is_blocked and line.repair.price > room }
    }

    standing = standing_of(repair, room, is_blocked)
    if standing is :cleared and not repair.has_begun() { room -= repair.price }
    if standing.is_unanswered { is_blocked = true }
    lines.push(Line { repair, standing })
  }

  lines
}

// `room` is what's left of the limit, and `is_blocked` says that a repair above is unanswered.
fn standing_of(repair: Repair, room: Money, is_blocked: Bool) -> Standing {
  match repair.answer {
    :no => :declined
    :undecided => :undecided
    :yes(agreed, _) if repair.price > agreed => :price_rose
    :yes(_, heard) if repair.note != heard => :reworded
    :yes(_, _) if is_blocked and not repair.has_begun() => :held
    :yes(_, _) => :agreed
    :not_asked if repair.has_begun() => :cleared
    :not_asked if is_blocked => :queued
    :not_asked if repair.price > room => :over_limit
    :not_asked => :cleared
  }
}

spec fn standing_below(sheet: Worksheet, above: [Line], repair: Repair) -> Standing {
  room = sheet.limit - committed(sheet.repairs) - above.sum(set_aside)
  standing_of(repair, room, any line in above { line.standing.is_unanswered })
}

spec fn set_aside(line: Line) -> Money {
  if line.standing is :cleared and not line.repair.has_begun() { line.repair.price } else { 0 }
}

// Returns the worksheet with one repair put just above another, or last if `above` is none. Returns
// none if either repair has gone, or if they're the same one.
pub fn Worksheet.moved(self, id: Str, above: Str?) -> Worksheet? {
  // The exception is an overflow in `committed`, which 100 prices are far too small for.
  claim never panics except [prelude.Slice.sum]

  // It keeps the limit, and every repair as it was.
  claim if result is some(sheet) {
    sheet.limit == @limit and is_permutation(sheet.repairs, @repairs)
  }

  // That repair goes where it was asked to, and the others stay in their order.
  claim if result is some(sheet) and @repairs.find_where(it => it.id == id) is some(from) {
    any to, repair in sheet.repairs {
      repair == @repairs[from]
        and sheet.repairs.get(to + 1)?.id == above
        and sheet.repairs.without(to) == @repairs.without(from)
    }
  }

  claim (result is not none) == (above != id and @has(id) and if above is some(next) { @has(next) })

  if above == id { return none }
  var repairs = copy @repairs
  repair = repairs.remove(try repairs.find_where(it => it.id == id))
  at = if above is some(next) { try repairs.find_where(it => it.id == next) } else { repairs.size }
  repairs.insert(at, repair)
  Worksheet { limit: @limit, repairs }
}

pub spec fn Worksheet.has(self, id: Str) -> Bool {
  any repair in @repairs { repair.id == id }
}

// A repair that's cleared fits the limit along with all the work that has begun under it.
pub proof fn has_room_to_start(sheet: Worksheet, at: Int) {
  require 0 <= at < sheet.repairs.size

  claim if sheet.lines()[at].standing is :cleared and not sheet.repairs[at].has_begun() {
    committed(sheet.repairs) + sheet.repairs[at].price <= sheet.limit
  }
}

// Work that has begun keeps its place, so starting a repair mustn't cost a more important one its
// share of the limit.
pub proof fn starting_jumps_nothing(before: Worksheet, after: Worksheet, at: Int) {
  require 0 <= at < before.repairs.size == after.repairs.size, after.limit == before.limit
  require after.repairs == before.repairs.with_item_at(at, Repair {
    ..before.repairs[at],
    progress: after.repairs[at].progress,
  })

  require not before.repairs[at].has_begun(), before.lines()[at].standing.is_approved

  claim every earlier in 0..at { not after.lines()[earlier].standing.is_unanswered }

  was = before.lines()
  now = after.lines()
  if now.find_where(line => line.standing.is_unanswered) is some(first) and first < at {
    prove was[first].standing is :cleared
  }
}

// A repair that's added last makes no difference to the first `count` of the others.
pub proof fn the_last_changes_nothing(before: Worksheet, after: Worksheet, count: Int) {
  require after.limit == before.limit, 0 <= count <= before.repairs.size
  require after.repairs.last() is some(last)
    and after.repairs == before.repairs + [last]
    and not last.has_begun()

  claim after.lines()[..count] == before.lines()[..count]

  if count > 0 { the_last_changes_nothing(before, after, count - 1) }
}

// The harm that putting a repair on the house must never do is to hold up work, or raise a
// question. This covers the first `count` repairs.
pub proof fn a_gift_holds_nothing_up(before: Worksheet, after: Worksheet, at: Int, count: Int) {
  require after.limit == before.limit,
    0 <= at < before.repairs.size,
    0 <= count <= before.repairs.size
  require after.repairs == before.repairs.with_item_at(at, Repair {
    ..before.repairs[at],
    price: 0,
    waived_price: before.repairs[at].price,
  })

  spec was = before.lines()
  spec now = after.lines()
  claim every i in 0..count {
    (if was[i].standing.is_approved { now[i].standing.is_approved })
      and (if now[i].standing.is_unanswered { was[i].standing.is_unanswered })
  }

  claim if every i in 0..count { not was[i].standing.is_unanswered } {
    now[..count].sum(set_aside) <= was[..count].sum(set_aside)
  }

  prove committed(after.repairs) <= committed(before.repairs)
  if count > 0 { a_gift_holds_nothing_up(before, after, at, count - 1) }
}
