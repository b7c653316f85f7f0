// Where a repair or a bicycle stands, in the same words on every screen.
import icons { Icon }
import ../../share/repair { Repair }
import ../../share/stage { Stage }
import ../../share/worksheet { Line, Standing }
import ./parts { dollars }

pub view StandingBadge(line: Line, is_overtaken: Bool = false) {
  <span class="badge standing {tone(line.standing)}" class.overtaken={is_overtaken}>
    {describe(line)}
  </span>
}

table tone(standing: Standing) -> Literal {
  :cleared or :agreed => "success"
  :held or :declined  => "plain"
  :over_limit or :queued or :price_rose or :reworded or :undecided => "warning"
}

fn describe(line: Line) -> Text {
  match (line.standing, line.repair.answer) {
    (:cleared, _) => "Within the limit"
    (:agreed, _) => "Customer said yes"
    (:held, _) => "Yes, but waits its turn"
    (:declined, _) => "Customer said no"
    (:over_limit, _) => "Over the limit"
    (:queued, _) => "Behind an unanswered repair"
    (:price_rose, :yes(agreed, _)) => "Yes was for {dollars(agreed)}"
    (:price_rose, _) => panic("only a repair with a yes has this standing")
    (:reworded, _) => "Yes was for other words"
    (:undecided, _) => "Customer is undecided"
  }
}

pub view BookedBadge(repair: Repair) {
  if repair.is_booked { <span class="badge booked hue-4">"Booked"</span> }
}

pub view OnTheHouseBadge(repair: Repair) {
  if repair.is_on_the_house() { <span class="badge on-the-house hue-6">"On the house"</span> }
}

pub view ProgressBadge(repair: Repair) {
  match repair.progress {
    :not_started if repair.is_stopped_part_way => {
      <span class="badge danger"><Icon name={icons.triangle_alert}/>"Stopped part-way"</span>
    }
    :not_started => {}
    :started => <span class="badge primary"><Icon name={icons.wrench}/>"In progress"</span>
    :done => <span class="badge"><Icon name={icons.check}/>"Done"</span>
  }
}

pub view NotLookedOverBadge() {
  <span class="badge warning"><Icon name={icons.search}/>"Not looked over yet"</span>
}

// `stage` is none for a bicycle that has left the shop.
pub view StageBadge(stage: Stage?) {
  <span
    class="badge"
    class.success={stage is some(:workable)}
    class.danger={stage is some(:stalled)}
    class.primary={stage is some(:ready)}
  >
    {stage?.title else "Handed back"}
  </span>
}
