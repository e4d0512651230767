// The keys, and the buttons in the corner.
import icons { Icon }
import shading { Vec2, vec2 }
import widgets/shortcuts { Command }
import ./facilities { Kind }
import ./help
import ./leaving
import ./session
import ./viewport

pub type Action =
  | choose(heading: Vec2)
  | throw_chosen
  | clear_choice
  | zoom(scale: F64)
  | follow_advice
  | toggle_helper
  | toggle_aim(Kind)
  | new_town
  | start_over
  | help

// Whether it goes on for as long as its key is held.
fn Action.repeats(self) -> Bool { self is :choose(_) | :zoom(_) | :follow_advice }

// This and `aliases` aren't constants, since the prover can't follow a constant's `Keys`.
pub fn commands() -> List<Command<Action>> {
  [
    Command { id: :choose(vec2(0, -1)), label: "Choose the switch above", keys: "up" },
    Command { id: :choose(vec2(0, 1)), label: "Choose the switch below", keys: "down" },
    Command { id: :choose(vec2(-1, 0)), label: "Choose the switch to the left", keys: "left" },
    Command { id: :choose(vec2(1, 0)), label: "Choose the switch to the right", keys: "right" },
    Command { id: :throw_chosen, label: "Close, open or cut the chosen one", keys: "s" },
    Command { id: :clear_choice, label: "Choose none", keys: "escape" },
    Command { id: :zoom(1.5), label: "Zoom in", keys: "plus" },
    Command { id: :zoom(1 / 1.5), label: "Zoom out", keys: "-" },
    Command { id: :follow_advice, label: "Do as the helper says", keys: "d" },
    Command { id: :toggle_helper, label: "Let the helper work, or take over", keys: "a" },
    Command { id: :toggle_aim(:hospital), label: "Aim at the hospital, or stop", keys: "1" },
    Command { id: :toggle_aim(:waterworks), label: "Aim at the waterworks, or stop", keys: "2" },
    Command { id: :toggle_aim(:care_home), label: "Aim at the care home, or stop", keys: "3" },
    Command { id: :new_town, label: "New town", keys: "n" },
    Command { id: :start_over, label: "Start this night over", keys: "r" },
    Command { id: :help, label: "How to play", keys: "?" },
  ]
}

// Many keyboards have their plus above the equals sign. The help needn't list that.
fn aliases() -> List<Command<Action>> {
  [
    Command { id: :zoom(1.5), label: "Zoom in", keys: "shift+plus" },
    Command { id: :zoom(1.5), label: "Zoom in", keys: "=" },
  ]
}

var listener = shortcuts.Listener()

pub fn press(key: KeyEvent) {
  action = @listener.press(key, commands() + aliases()) else return
  if key.repeat and not action.repeats() { return }
  match action {
    :choose(heading) => viewport.choose(heading)
    :throw_chosen => viewport.throw_previewed()
    :clear_choice => viewport.clear_preview()
    :zoom(scale) => viewport.zoom(scale)
    :follow_advice => session.follow_advice()
    :toggle_helper => session.let_helper_work(not session.world.is_piloted())
    :toggle_aim(kind) => session.toggle_aim(kind)
    :new_town => leaving.new_town()
    :start_over => leaving.start_over()
    :help => help.open()
  }
}

pub view Toolbar() {
  <nav class="toolbar" aria-label="Game">
    <button class="ghost small" on.click={leaving.new_town()}>
      <Icon name={icons.refresh_cw}/>
      <span>"New town"</span>
    </button>
    <button class="ghost small" on.click={help.open()}>
      <Icon name={icons.info}/>
      <span>"How to play"</span>
    </button>
  </nav>
  if help.is_open {
    <help.Help><shortcuts.Sheet class="wide-only" commands={commands()}/></help.Help>
  }
}
