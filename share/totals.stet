// What a worksheet's repairs add up to.
import ./money { Money }
import ./worksheet { Line, Worksheet }

pub data Totals {
  cleared: Money,
  agreed: Money,  // This includes a repair that's held, since it needs no further yes.
  unanswered: Money,
}

pub fn of(sheet: Worksheet) -> Totals {
  lines = sheet.lines()
  Totals {
    cleared: total(lines, line => line.standing is :cleared),
    agreed: total(lines, line => line.standing is :agreed | :held),
    unanswered: total(lines, line => line.standing.is_unanswered),
  }
}

fn total(lines: [Line], counts: fn(Line) -> Bool) -> Money {
  lines.filter(counts).sum(line => line.repair.price)
}

// What the bill will come to if nothing else is found or answered.
pub fn Totals.expected_bill(self) -> Money { @cleared + @agreed }

// What the customer pays.
pub fn bill(sheet: Worksheet) -> Money {
  // Nobody pays more than their limit and the prices that they said yes to.
  claim result
    <= sheet.limit
      + sheet.repairs.sum(repair => if repair.answer is :yes(price) { price } else { 0 })

  sheet.repairs.sum(repair => if repair.progress is :done { repair.price } else { 0 })
}
