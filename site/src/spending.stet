// How much of the limit is used, and what the bill is heading for.
import ../../share/money { Money }
import ../../share/totals
import ../../share/worksheet { Worksheet }
import ./parts { dollars }

pub view Spending(sheet: Worksheet) {
  live sums = totals.of(sheet)

  <div class="spending">
    <LimitMeter used={@sums.cleared} limit={sheet.limit}/>
    <dl>
      <div><dt>"Cleared without a call"</dt><dd>{dollars(@sums.cleared)}</dd></div>
      <div><dt>"Customer said yes"</dt><dd>{dollars(@sums.agreed)}</dd></div>
      <div class="total"><dt>"Expected bill"</dt><dd>{dollars(@sums.expected_bill())}</dd></div>
      if @sums.unanswered > 0 {
        <div class="warning"><dt>"Still unanswered"</dt><dd>{dollars(@sums.unanswered)}</dd></div>
      }
    </dl>
  </div>
}

view LimitMeter(used: Money, limit: Money) {
  live percent = if limit > 0 { used.units * 100 / limit.units } else { 0 }

  <div class="limit">
    <p>
      <strong>"{dollars(limit)} limit"</strong>
      <span class="muted">"{dollars(limit - used)} left"</span>
    </p>
    <div class="track" role="meter" aria-label="Limit used" aria-valuenow={@percent}>
      <div style.width="{@percent}%"></div>
    </div>
  </div>
}
