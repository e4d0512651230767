// The buttons in the corner, the keys, and the page of help.
import icons { Icon }
import widgets/dialog
import widgets/shortcuts { Command }
import ./session

type Action = follow_advice | toggle_helper | new_town | start_over | help

// Whether it goes on for as long as its key is held.
fn Action.repeats(self) -> Bool { self is :follow_advice }

const commands: List<Command<Action>> = [
  Command { id: :follow_advice, label: "Do as the helper says", keys: "d" },
  Command { id: :toggle_helper, label: "Let the helper work, or take over", keys: "a" },
  Command { id: :new_town, label: "New town", keys: "n" },
  Command { id: :start_over, label: "Start this night over", keys: "r" },
  Command { id: :help, label: "How to play", keys: "?" },
]

var listener = shortcuts.Listener()

// The night stands still while this is true.
pub var is_reading_help = false

pub fn press(key: KeyEvent) {
  action = @listener.press(key, commands) else return
  if key.repeat and not action.repeats() { return }
  match action {
    :follow_advice => session.follow_advice()
    :toggle_helper => session.let_helper_work(not session.world.is_piloted())
    :new_town => session.new_town()
    :start_over => session.start_over()
    :help => @is_reading_help = true
  }
}

pub view Toolbar() {
  <nav class="toolbar" aria-label="Game">
    <button class="ghost small" on.click={session.new_town()}>
      <Icon name={icons.refresh_cw}/>
      <span>"New town"</span>
    </button>
    <button class="ghost small" on.click={@is_reading_help = true}>
      <Icon name={icons.info}/>
      <span>"How to play"</span>
    </button>
  </nav>
  if @is_reading_help { <Help/> }
}

view Help() {
  <dialog.Dialog class="help" aria-label="How to play" on.close={@is_reading_help = false}>
    <h2>"Bring the lights back"</h2>
    <p>
      "An ice storm has blacked out the town. Tap switches to carry power outward from the "
      "substations. When a street wakes, all its heaters start at once, and the longer it was dark "
      "the harder they pull. Give each surge time to settle, or a line will trip."
    </p>
    <ul class="key">
      <li><i class="ready"></i>"Safe to close."</li>
      <li><i class="heavy"></i>"It will close, but the surge would overload a line."</li>
      <li><i class="damaged"></i>"A line is down. Tap to cut it, and a crew will mend it."</li>
      <li><i class="closed"></i>"Closed. Tap to open it, and split a load or move it."</li>
      <li><i></i>"No power yet, or closing it would form a loop."</li>
    </ul>
    <p>"Drag to look around, and scroll or pinch to zoom."</p>
    <shortcuts.Sheet class="wide-only" commands={commands}/>
    <button class="primary" on.click={@is_reading_help = false}>"Back to the town"</button>
  </dialog.Dialog>
}
