// A mechanic's buttons for one repair.
import calls
import icons { Icon }
import widgets/menus { Menu, MenuItem }
import ../../share/repair { Progress }
import ../../share/worksheet { Line }
import ../../src/repairs

pub view RepairActions(number: Int, line: Line) {
  live repair = line.repair
  live decision = calls.deciding_on(@repair)

  fn set_progress(progress: Progress) {
    await Server.repairs.set_progress(number, @decision.seen, progress)
  }

  <div class="actions">
    if @repair.progress is :started {
      <button
        class="small"
        aria-label="Finish {@repair.title}"
        on.click={await set_progress(:done)}
      >
        "Finish"
      </button>
    } else if @repair.progress is :not_started and line.standing.is_approved {
      <button
        class="small"
        aria-label="Start {@repair.title}"
        on.click={await set_progress(:started)}
      >
        "Start"
      </button>
    }
    if @repair.has_begun() {
      <Menu class="ghost icon small" aria-label="More for {@repair.title}">
        view label() { <Icon name={icons.ellipsis}/> }
        if @repair.progress is :done {
          <MenuItem on.click={await set_progress(:started)}>"Reopen"</MenuItem>
        } else {
          <MenuItem on.click={await set_progress(:not_started)}>"Mark as not started"</MenuItem>
        }
      </Menu>
    }
  </div>
}
