// The repairs on the call screen, with the buttons for the customer's answers.
import icons { Icon }
import ../../share/call { Reply, Verdict }
import ../../share/repair { Repair }
import ../../share/worksheet { Line, Standing, Worksheet }
import ./badges { BookedBadge, OnTheHouseBadge, ProgressBadge, StandingBadge }
import ./heard { Outcome }
import ./parts { Price, dollars, quoted }

pub view Questions(saved: Worksheet, outcome: Outcome, on.press: Reply) {
  live lines = saved.lines()
  live standings = outcome.worksheet.lines().map(line => line.standing)
  live replies = outcome.call.replies

  <div class="stack">
    for tick in outcome.dropped key tick.repair_id {
      <p class="dropped alert warning" role="alert">
        "The {label(tick.verdict)} for “{tick.title}” at {dollars(tick.price)} won't be saved, "
        "since that repair was removed."
      </p>
    }
    <h2>"Ask about " <small class="muted">"most important first"</small></h2>
    if not @lines.any(line => line.standing.is_unanswered) {
      <p class="empty">"Nothing needs an answer. You can still change one, or the limit."</p>
    }
    <ul class="repairs to-ask">
      for at, line in @lines if line.standing.is_unanswered key line.repair.id {
        <Question line={line} after={@standings[at]} replies={@replies} on.press={on.press(value)}/>
      }
    </ul>
    if @lines.any(line => not line.standing.is_unanswered) {
      <h2>"Already settled"</h2>
      <ul class="repairs">
        for at, line in @lines if not line.standing.is_unanswered key line.repair.id {
          <Question
            line={line}
            after={@standings[at]}
            replies={@replies}
            on.press={on.press(value)}
          />
        }
      </ul>
    }
  </div>
}

// `after` is where the call so far would leave this repair.
view Question(line: Line, after: Standing, replies: List<Reply>, on.press: Reply) {
  live repair = line.repair
  live reply = replies.first_where(reply => reply.repair_id == @repair.id)

  // A tick holds the name, the price and the words that were on the screen, so it's no longer shown
  // if any of them changes.
  live former = if @reply is some(reply) { what_changed(reply, @repair) } else { none }
  live verdict = if @former is none { @reply?.verdict } else { none }

  // The badge is for what's saved, which a tick or the rest of the call may have overtaken.
  live is_overtaken = @verdict is not none or after != line.standing
  var is_changing = false

  fn choose(chosen: Verdict) {
    Repair { id, title, price, note, .. } = @repair
    on.press(Reply { repair_id: id, title, price, note, verdict: chosen })
  }

  <li>
    <div class="repair" data-standing={after.name} class.unanswered={after.is_unanswered}>
      <div class="what">
        <strong>{@repair.title}</strong>
        <BookedBadge repair={@repair}/>
        <OnTheHouseBadge repair={@repair}/>
        <ProgressBadge repair={@repair}/>
        if line.standing is not :queued {
          <StandingBadge line={line} is_overtaken={@is_overtaken}/>
        }
        if @repair.answer is :yes(_, heard) and heard != @repair.note {
          <p class="wording muted">"Words of the earlier yes: {quoted(heard)}"</p>
          <p class="wording">"Words now: {quoted(@repair.note)}"</p>
        } else if not @repair.note.is_blank() {
          <p class="muted">{@repair.note}</p>
        }
      </div>
      <span class="price"><Price repair={@repair}/></span>
      <div class="answer">
        if line.standing.is_unanswered or @is_changing or @reply is not none {
          <VerdictButtons title={@repair.title} chosen={@verdict} on.choose={choose(value)}/>
        } else if not @repair.has_begun() {
          <button
            class="ghost small"
            aria-label="Change the answer to {@repair.title}"
            on.click={@is_changing = true}
          >
            "Change"
          </button>
        }
      </div>
      if @former is some(former) {
        <p class="outcome danger">
          <Icon name={icons.triangle_alert}/>
          <span class="wording">"{former} when they answered. Ask again."</span>
        </p>
      } else if line.standing.is_unanswered or after != line.standing {
        // A question always has this line, so that the buttons below don't move at a click.
        <p class="outcome" class.muted={after == line.standing}>
          <Icon name={icons.corner_down_right}/>{describe(after)}
        </p>
      }
    </div>
  </li>
}

// Says what the customer answered to, if the repair is no longer that.
fn what_changed(reply: Reply, repair: Repair) -> Text? {
  name_or_price = former_name_or_price(reply, repair)
  if reply.note == repair.note { return "This was {try name_or_price}" }
  words = "words were {quoted(reply.note)}"
  if name_or_price is some(former) { "This was {former}, and the {words}" } else { "The {words}" }
}

fn former_name_or_price(reply: Reply, repair: Repair) -> Text? {
  if reply.title != repair.title { return "“{reply.title}”" }
  if reply.price != repair.price { dollars(reply.price) } else { none }
}

view VerdictButtons(title: Str, chosen: Verdict?, on.choose: Verdict) {
  <div class="segmented verdicts" role="group" aria-label="Answer to {title}">
    for verdict in Verdict.all key verdict {
      <button
        class="verdict-{verdict.name}"
        aria-label="{label(verdict)}: {title}"
        aria-pressed={chosen == verdict}
        on.click={on.choose(verdict)}
      >
        {label(verdict)}
      </button>
    }
  </div>
}

table label(verdict: Verdict) -> Str {
  :yes       => "Yes"
  :no        => "No"
  :undecided => "Undecided"
}

table describe(after: Standing) -> Str {
  :cleared    => "Fits the limit, so it goes ahead unless they say no."
  :agreed     => "Goes ahead at this price."
  :held       => "Waits until the more important repairs are answered."
  :declined   => "Won't be done."
  :over_limit => "Needs a yes, a no or a higher limit."
  :queued     => "Waits behind an unanswered repair."
  :price_rose => "Needs a fresh answer at the new price."
  :reworded   => "Needs a fresh answer to the new words."
  :undecided  => "Stays on the call list."
}
