// The keys, and the dialog that explains the world.
import widgets/dialog
import widgets/shortcuts { Command }
import ../play
import ./book

type Action = pause | hurry | day_book | close_card | help

const commands: List<Command<Action>> = [
  Command { id: :pause, label: "Pause or play", keys: "p" },
  Command { id: :hurry, label: "Go fast, or slow down again", keys: "f" },
  Command { id: :day_book, label: "Open the day book", keys: "d" },
  Command { id: :close_card, label: "Close a dam's card", keys: "escape" },
  Command { id: :help, label: "Show this help", keys: "?" },
]

var listener = shortcuts.Listener()
var is_open = false

pub fn open() { @is_open = true }

pub fn press_key(event: KeyEvent) {
  match @listener.press(event, commands) else return {
    :pause => play.set_pace(if play.pace == :paused { :steady } else { :paused })
    :hurry => play.set_pace(if play.pace == :fast { :steady } else { :fast })
    :day_book => book.open()
    :close_card => play.choose(none)
    :help => open()
  }
}

pub view Help() {
  if not @is_open { return }

  <dialog.Dialog class="help" aria-label="How it works" on.close={@is_open = false}>
    <h2>"How it works"</h2>
    <p>
      "Each bead is a parcel of rain, and changes color at each turbine that it turns. It takes two "
      "days to run from the dragon's tail to its mouth, so water that's released for breakfast at "
      "one dam may reach the next in time for supper."
    </p>
    <p>
      "Every hour, a planner books the coming day's releases. It counts only on rain that has "
      "fallen, and sets each river's minimum flow aside first. Red in the chart, and in the towns' "
      "windows, is demand that it can't meet. White plumes are water spilled unused."
    </p>
    <ul>
      <li><strong>"Click the river"</strong> " to build a dam, on the body or on a leg."</li>
      <li>
        <strong>"Drag from a dam"</strong>
        " to dig a tunnel. Its water falls farther and arrives sooner, but misses any dam in between."
      </li>
      <li>
        <strong>"Drag over the hills"</strong> " to bring the nearest cloud and make it pour."
      </li>
      <li>
        <strong>"With a keyboard,"</strong>
        " Tab to the map and point with the arrows. Press Space to click, or hold it to drag."
      </li>
    </ul>
    <shortcuts.Sheet commands={commands}/>
    <footer>
      <button class="primary" on.click={@is_open = false}>"Back to the river"</button>
    </footer>
  </dialog.Dialog>
}
