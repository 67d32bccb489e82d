// The keys, and the dialog that explains the world.
import widgets/dialog
import widgets/shortcuts { Command }
import ../game/day_book { days_kept }
import ../game/towns { percent_to_grow }
import ../play
import ./book

type Action = pause | hurry | spend | day_book | close_card | help

const commands: List<Command<Action>> = [
  Command { id: :pause, label: "Pause or play", keys: "p" },
  Command { id: :hurry, label: "Go fast, or slow down again", keys: "f" },
  Command { id: :spend, label: "Spend it today, or save again", keys: "s" },
  Command { id: :day_book, label: "Open the day book", keys: "d" },
  Command { id: :close_card, label: "Close a dam's card", keys: "escape" },
  Command { id: :help, label: "Show this help", keys: "?" },
]

var listener = shortcuts.Listener()
var is_open = false

pub fn open() { @is_open = true }

pub fn press_key(event: KeyEvent) {
  match @listener.press(event, commands) else return {
    :pause => play.set_pace(if play.pace == :paused { :steady } else { :paused })
    :hurry => play.set_pace(if play.pace == :fast { :steady } else { :fast })
    :spend => play.set_spending(not play.world.is_spending)
    :day_book => book.open()
    :close_card => play.choose(none)
    :help => open()
  }
}

pub view Help() {
  if not @is_open { return }

  <dialog.Dialog class="help" aria-label="How it works" on.close={@is_open = false}>
    // Without the focus here, it would open scrolled down to its button.
    <h2 tabindex="-1" autofocus>"How it works"</h2>
    <p>
      "Each bead is a parcel of rain, and changes color at each turbine that it turns. It takes two "
      "days to run from the dragon's tail to its mouth, so water that's released for breakfast at "
      "one dam may reach the next in time for supper."
    </p>
    <p>
      "Every hour, a planner books the coming day's releases. It counts only on rain that has "
      "fallen, and sets each river's minimum flow aside first. Red in the towns' windows is "
      "demand that it can't meet. White plumes are water spilled unused."
    </p>
    <ul>
      <li><strong>"Click the river"</strong> " to build a dam, on the body or on a leg."</li>
      <li>
        <strong>"Drag from a dam"</strong>
        " to dig a tunnel. Its water falls farther and arrives sooner, but misses any dam in between."
      </li>
      <li>
        <strong>"Drag over the hills"</strong> " to bring the nearest cloud and make it pour."
      </li>
      <li>
        <strong>"With a keyboard,"</strong>
        " Tab to the map and point with the arrows. Press Space to click, or hold it to drag."
      </li>
    </ul>
    <h3>"When the towns are short"</h3>
    <p>
      "The power chart colors unmet demand by its cause, and its key adds each one up over the 24 "
      "booked hours. If they'd meet under {percent_to_grow}% of the need, a line says what to do."
    </p>
    <ul>
      <li>
        <strong class="cause-few_turbines">"Too few turbines:"</strong>
        " more than the dams could make with every turbine and tunnel full. Build or dig."
      </li>
      <li>
        <strong class="cause-empty_lakes">"Empty lakes:"</strong>
        " there are turbines for it, but no water at them. Make rain."
      </li>
      <li>
        <strong class="cause-water_saved">"Water saved:"</strong>
        " the water is there, but the planner is keeping it for later. Make rain, or spend it today."
      </li>
    </ul>
    <p>
      "To try a site, point where a dam can go, or drag a tunnel to a ring. The line above the map "
      "says how short the plan would be with it. Pause, and that figure is exact."
    </p>
    <h3>"Spend it today"</h3>
    <p>
      "While this switch in the dock is on, the planner stops saving for tomorrow. It draws the lakes "
      "down to meet as much as it can of the rest of today, from the next hour to 23:00, and tomorrow "
      "gets what's left. Each river's minimum flow still comes first. The switch turns itself off at "
      "midnight, so it does nothing at 23:00."
    </p>
    <h3>"When a river is short"</h3>
    <p>
      "A dam is short when it lets by less than its minimum flow. The river below it runs low, and "
      "its label turns red. Red in the chart of releases marks each short hour, and the dam's card "
      "says when the next is due."
    </p>
    <h3>"The day book"</h3>
    <p>
      "Each midnight adds a row, with what the towns went without and why, and where the rain went. "
      "It keeps {days_kept} days. Nothing is saved, so a reload starts again. The book's button is "
      "in the dock, which scrolls sideways in a narrow window."
    </p>
    <shortcuts.Sheet commands={commands}/>
    <footer>
      <button class="primary" on.click={@is_open = false}>"Back to the river"</button>
    </footer>
  </dialog.Dialog>
}
