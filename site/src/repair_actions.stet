// A mechanic's buttons for one repair.
import icons { Icon }
import widgets/dialog
import widgets/menus { Menu, MenuItem }
import ../../share/repair { Progress }
import ../../share/worksheet { Line }
import ../../src/repairs
import ./decisions
import ./parts { dollars }
import ./repair_forms { RepairEditor }

pub view RepairActions(number: Int, line: Line) {
  live repair = line.repair
  live decision = decisions.on_repair(@repair)
  live reassembly = decisions.on_repair(@repair.apart_from_answer())
  var is_editing = false

  fn set_progress(progress: Progress) {
    await @decision.make(seen => await Server.repairs.set_progress(number, seen, progress))
  }

  // A slip here would let the bicycle go home in pieces, and can't be taken back.
  fn put_back_together() {
    if await dialog.confirm("Is “{@repair.title}” back together?", accept: "Yes, it is") {
      await @reassembly.make(seen => await Server.repairs.put_back_together(number, seen))
    }
  }

  action put_on_the_house() {
    skip if running

    if await dialog.confirm(
      "Put “{@repair.title}” on the house?",
      detail: "Its price goes from {dollars(@repair.price)} to $0.00. This can't be taken back.",
      accept: "Put it on the house",
    ) {
      await @decision.make(seen => await Server.repairs.put_on_the_house(number, seen))
    }
  }

  action remove() {
    skip if running

    if await dialog.confirm(
      "Remove “{@repair.title}”?",
      accept: "Remove it",
      is_destructive: true,
    ) {
      await @decision.make(seen => await Server.repairs.remove(number, seen))
    }
  }

  <div class="actions">
    if @repair.progress is :started {
      <button
        class="small"
        aria-label="Finish {@repair.title}"
        on.click={await set_progress(:done)}
      >
        "Finish"
      </button>
    } else if @repair.progress is :not_started and line.standing.is_approved {
      <button
        class="small"
        aria-label="Start {@repair.title}"
        on.click={await set_progress(:started)}
      >
        "Start"
      </button>
    }
    <Menu class="ghost icon small" aria-label="More for {@repair.title}">
      view label() { <Icon name={icons.ellipsis}/> }
      <MenuItem on.click={@is_editing = true}>"Edit"</MenuItem>
      if @repair.progress is :done {
        <MenuItem on.click={await set_progress(:started)}>"Reopen"</MenuItem>
      }
      if @repair.progress is :started {
        <MenuItem on.click={await set_progress(:not_started)}>"Mark as not started"</MenuItem>
      }
      if @repair.price > 0 {
        <MenuItem on.click={put_on_the_house()}>"On the house"</MenuItem>
      }
      if @repair.can_be_renamed_or_removed() { <MenuItem on.click={remove()}>"Remove"</MenuItem> }
    </Menu>
  </div>
  if @repair.is_stopped_part_way {
    <div class="reassembly">
      <button
        class="small"
        aria-label="Put back together: {@repair.title}"
        on.click={await put_back_together()}
      >
        "Put back together"
      </button>
    </div>
  }
  if @is_editing {
    <RepairEditor key={@repair.id} number={number} repair={@repair} on.close={@is_editing = false}/>
  }
}
