// What a worksheet's repairs add up to.
import ./money { Amount, Money }
import ./repair { Repair }
import ./stage
import ./worksheet { Line, Worksheet }

// What a full worksheet's prices can come to.
pub type Total = Money where 0 <= it <= 10_000_000

pub data Totals {
  cleared: Total,
  agreed: Total,  // This includes a repair that's held, since it needs no further yes.
  unanswered: Total,
}

pub fn of(sheet: Worksheet) -> Totals {
  claim never panics

  claim result.cleared == sheet.lines().sum(line => line.unasked_cost())
  claim 0 <= result.cleared <= sheet.limit
  claim result.agreed == sheet.repairs.sum(agreed_price)
  claim result.unanswered == stage.to_ask(sheet).sum(repair => repair.price)

  lines = sheet.lines()
  Totals {
    cleared: total(lines, line => line.standing is :cleared),
    agreed: total(lines, line => line.standing is :agreed | :held),
    unanswered: total(lines, line => line.standing.is_unanswered),
  }
}

// A yes counts at the present price, and not at all if that has risen above it or the words differ.
spec fn agreed_price(repair: Repair) -> Money {
  if repair.answer is :yes(seen, heard) and repair.price <= seen and repair.note == heard {
    repair.price
  } else {
    0
  }
}

fn total(lines: [Line], counts: fn(Line) -> Bool) -> Money {
  lines.filter(counts).sum(line => line.repair.price)
}

// What the bill will come to if nothing else is found or answered.
pub fn Totals.expected_bill(self) -> Money { @cleared + @agreed }

// What the customer pays.
pub fn bill(sheet: Worksheet) -> Money {
  claim never panics

  claim result
    == sheet.repairs.filter(repair => repair.progress is :done).sum(repair => repair.price)

  // Nobody pays more than their limit and the prices that they said yes to.
  claim result
    <= sheet.limit
      + sheet.repairs.sum(repair => if repair.answer is :yes(price, _) { price } else { 0 })

  sheet.repairs.sum(repair => if repair.progress is :done { repair.price } else { 0 })
}

// What the customer was given, or none if no repair that's on the house is finished.
pub fn on_the_house(sheet: Worksheet) -> Money? {
  claim (result is not none) == (any repair in sheet.repairs {
    repair.progress is :done and repair.waived_price is not none
  })

  claim if result is some(given) {
    given == sheet.repairs.sum(repair => {
      if repair.progress is :done and repair.waived_price is some(price) { price } else { 0 }
    })
  }

  finished = sheet.repairs.filter(repair => repair.progress is :done)
  prices = finished.filter_map(repair => repair.waived_price)
  if prices.is_empty() { none } else { prices.sum(price => Money(price)) }
}

// What the customer hears agrees with what they pay.
pub proof fn bill_is_as_expected(sheet: Worksheet, is_looked_over: Bool) {
  // The expected bill has every repair that's neither refused nor on the next call.
  claim of(sheet).expected_bill() + of(sheet).unanswered
    == sheet.repairs.sum(repair => if repair.answer is :no { 0 } else { repair.price })

  claim bill(sheet) <= of(sheet).expected_bill()
  claim if stage.of(sheet, is_looked_over) is :ready { bill(sheet) == of(sheet).expected_bill() }

  lines = sheet.lines()
  prove of(sheet).unanswered
    == lines.sum(line => if line.standing.is_unanswered { line.repair.price } else { 0 })
  prove every n in 0..=lines.size {
    lines[..n].sum(line => line.unasked_cost())
        + sheet.repairs[..n].sum(agreed_price)
        + lines[..n].sum(line => if line.standing.is_unanswered { line.repair.price } else { 0 })
      == sheet.repairs[..n].sum(repair => if repair.answer is :no { 0 } else { repair.price })
  }

  prove every n in 0..=lines.size {
    lines[..n].sum(line => line.unasked_cost()) + sheet.repairs[..n].sum(agreed_price)
      >= sheet.repairs[..n].sum(repair => if repair.progress is :done { repair.price } else { 0 })
  }
}

// The limit that would fit every repair that has no answer, or none if the limit isn't in the way.
pub fn limit_for_the_rest(sheet: Worksheet) -> Amount? {
  // It's a raise, it's enough, and it's no more than those repairs cost.
  claim if result is some(enough) {
    enough > sheet.limit and enough == stage.unasked_total(sheet.repairs)
  }

  claim (result is not none)
    == ((any line in sheet.lines() { line.standing is :over_limit })
      and stage.unasked_total(sheet.repairs) <= 100_000)

  if not sheet.lines().any(line => line.standing is :over_limit) { return none }
  Amount.of(sheet.repairs.filter(repair => repair.answer is :not_asked).sum(repair => repair.price))
}
