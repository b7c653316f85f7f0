// The repairs on the call screen, with the buttons for the customer's answers.
import icons { Icon }
import ../../share/call { Reply, Verdict }
import ../../share/repair { Repair }
import ../../share/worksheet { Line, Standing, Worksheet }
import ./badges { BookedBadge, OnTheHouseBadge, ProgressBadge, StandingBadge }
import ./parts { Price, dollars, quoted }

// `after` is what the call so far would make of `saved`, and has the same repairs in the same
// order.
pub view Questions(saved: Worksheet, after: Worksheet, edit replies: List<Reply>) {
  live lines = saved.lines()
  live outcomes = after.lines().map(line => line.standing)

  <div class="stack">
    for reply in @replies if not reply.is_listed_on(saved) key reply.repair_id {
      <p class="dropped alert warning" role="alert">
        "The {label(reply.verdict)} for “{reply.title}” at {dollars(reply.price)} won't be saved, "
        "since that repair was removed."
      </p>
    }
    <h2>"Ask about " <small class="muted">"most important first"</small></h2>
    if not @lines.any(line => line.standing.is_unanswered) {
      <p class="empty">"Nothing needs an answer. You can still change one, or the limit."</p>
    }
    <ul class="repairs to-ask">
      for at, line in @lines if line.standing.is_unanswered key line.repair.id {
        <Question line={line} outcome={@outcomes[at]} replies={edit @replies}/>
      }
    </ul>
    if @lines.any(line => not line.standing.is_unanswered) {
      <h2>"Already settled"</h2>
      <ul class="repairs">
        for at, line in @lines if not line.standing.is_unanswered key line.repair.id {
          <Question line={line} outcome={@outcomes[at]} replies={edit @replies}/>
        }
      </ul>
    }
  </div>
}

view Question(line: Line, outcome: Standing, edit replies: List<Reply>) {
  live repair = line.repair
  live reply = @replies.first_where(reply => reply.repair_id == @repair.id)

  // A tick holds the name, the price and the words that were on the screen, so it's no longer shown
  // if any of them changes.
  live former = if @reply is some(reply) { what_changed(reply, @repair) } else { none }
  live verdict = if @former is none { @reply?.verdict } else { none }

  // The badge is for what's saved, which a tick or the rest of the call may have overtaken.
  live is_overtaken = @verdict is not none or outcome != line.standing
  var is_changing = false

  // Pressing the chosen answer again takes it back.
  fn choose(chosen: Verdict) {
    was_chosen = @verdict == chosen
    @replies.retain(other => other.repair_id != @repair.id)
    if not was_chosen {
      @replies.push(Reply {
        repair_id: @repair.id,
        title: @repair.title,
        price: @repair.price,
        note: @repair.note,
        verdict: chosen,
      })
    }
  }

  <li>
    <div class="repair" data-standing={outcome.name} class.unanswered={outcome.is_unanswered}>
      <div class="what">
        <strong>{@repair.title}</strong>
        <BookedBadge repair={@repair}/>
        <OnTheHouseBadge repair={@repair}/>
        <ProgressBadge repair={@repair}/>
        if line.standing is not :queued {
          <StandingBadge line={line} is_overtaken={@is_overtaken}/>
        }
        if @repair.answer is :yes(_, heard) and heard != @repair.note {
          <p class="wording muted">"Words of the earlier yes: {quoted(heard)}"</p>
          <p class="wording">"Words now: {quoted(@repair.note)}"</p>
        } else if not @repair.note.is_blank() {
          <p class="muted">{@repair.note}</p>
        }
      </div>
      <span class="price"><Price repair={@repair}/></span>
      <div class="answer">
        if line.standing.is_unanswered or @is_changing or @reply is not none {
          <VerdictButtons title={@repair.title} chosen={@verdict} on.choose={choose(value)}/>
        } else if not @repair.has_begun() {
          <button
            class="ghost small"
            aria-label="Change the answer to {@repair.title}"
            on.click={@is_changing = true}
          >
            "Change"
          </button>
        }
      </div>
      if @former is some(former) {
        <p class="outcome danger">
          <Icon name={icons.triangle_alert}/>
          <span class="wording">"{former} when they answered. Ask again."</span>
        </p>
      } else if line.standing.is_unanswered or outcome != line.standing {
        // A question always has this line, so that the buttons below don't move at a click.
        <p class="outcome" class.muted={outcome == line.standing}>
          <Icon name={icons.corner_down_right}/>{describe(outcome)}
        </p>
      }
    </div>
  </li>
}

// Says what the customer answered to, if the repair is no longer that.
fn what_changed(reply: Reply, repair: Repair) -> Text? {
  name_or_price = former_name_or_price(reply, repair)
  if reply.note == repair.note { return "This was {try name_or_price}" }
  words = "words were {quoted(reply.note)}"
  if name_or_price is some(former) { "This was {former}, and the {words}" } else { "The {words}" }
}

fn former_name_or_price(reply: Reply, repair: Repair) -> Text? {
  if reply.title != repair.title { return "“{reply.title}”" }
  if reply.price != repair.price { dollars(reply.price) } else { none }
}

view VerdictButtons(title: Str, chosen: Verdict?, on.choose: Verdict) {
  <div class="segmented verdicts" role="group" aria-label="Answer to {title}">
    for verdict in Verdict.all key verdict {
      <button
        class="verdict-{verdict.name}"
        aria-label="{label(verdict)}: {title}"
        aria-pressed={chosen == verdict}
        on.click={on.choose(verdict)}
      >
        {label(verdict)}
      </button>
    }
  </div>
}

table label(verdict: Verdict) -> Str {
  :yes       => "Yes"
  :no        => "No"
  :undecided => "Undecided"
}

table describe(outcome: Standing) -> Str {
  :cleared    => "Fits the limit, so it goes ahead unless they say no."
  :agreed     => "Goes ahead at this price."
  :held       => "Waits until the more important repairs are answered."
  :declined   => "Won't be done."
  :over_limit => "Needs a yes, a no or a higher limit."
  :queued     => "Waits behind an unanswered repair."
  :price_rose => "Needs a fresh answer at the new price."
  :reworded   => "Needs a fresh answer to the new words."
  :undecided  => "Stays on the call list."
}
