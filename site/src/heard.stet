// What the customer has said in a call that isn't saved yet, and what that comes to.
import ../../share/call { Call, Reply }
import ../../share/money { Amount, Money }
import ../../share/worksheet { Worksheet }

// A tick stays here even if its repair is removed. `outcome` tells those from the rest.
pub data Heard { ticks: List<Reply> = [], typed_limit: Text = "" }

// A repair has one tick at most, and pressing the same answer again takes it back.
pub fn Heard.press(edit self, tick: Reply) {
  was_ticked = @ticks.has(tick)
  @ticks.retain(other => other.repair_id != tick.repair_id)
  if not was_ticked { @ticks.push(tick) }
}

pub data Outcome {
  // What a save would send.
  call: Call,

  // The ticks on repairs that have been removed. They're only for a notice, and have no buttons.
  dropped: List<Reply>,

  // What the call would make of the worksheet, which has the same repairs in the same order.
  worksheet: Worksheet,

  // Why the call can't be saved. `worksheet` is then the one from before it.
  problem: Text? = none,
}

pub fn Heard.outcome(self, saved: Worksheet) -> Outcome {
  replies = @ticks.filter(tick => tick.is_listed_on(saved))
  dropped = @ticks.filter(tick => not tick.is_listed_on(saved))
  limit = if @typed_limit.is_blank() { some(saved.limit) } else { read_amount(@typed_limit) }
  call = Call { replies, limit: limit else saved.limit }
  if limit is none {
    problem: Text = "Enter a limit from 0 to 100,000, in digits."
    return Outcome { call, dropped, worksheet: saved, problem }
  }

  worksheet = call.applied_to(saved) catch refusal {
    return Outcome { call, dropped, worksheet: saved, problem: refusal.message }
  }

  Outcome { call, dropped, worksheet }
}

fn read_amount(text: Str) -> Amount? { Amount.of(try Money.read(text.trim())) }
