// The buttons in the corner, the keys, and the page of help.
import icons { Icon }
import shading { Vec2, vec2 }
import widgets/dialog
import widgets/shortcuts { Command }
import ./draw/switches { Mark }
import ./facilities { Kind, Supply }
import ./session
import ./signs
import ./words

type Action =
  | choose(heading: Vec2)
  | throw_chosen
  | clear_choice
  | zoom(scale: F64)
  | follow_advice
  | toggle_helper
  | toggle_aim(Kind)
  | new_town
  | start_over
  | help

// Whether it goes on for as long as its key is held.
fn Action.repeats(self) -> Bool { self is :choose(_) | :zoom(_) | :follow_advice }

// This and `aliases` aren't constants, since the prover can't follow a constant's `Keys`.
fn commands() -> List<Command<Action>> {
  [
    Command { id: :choose(vec2(0, -1)), label: "Choose the switch above", keys: "up" },
    Command { id: :choose(vec2(0, 1)), label: "Choose the switch below", keys: "down" },
    Command { id: :choose(vec2(-1, 0)), label: "Choose the switch to the left", keys: "left" },
    Command { id: :choose(vec2(1, 0)), label: "Choose the switch to the right", keys: "right" },
    Command { id: :throw_chosen, label: "Close, open or cut the chosen one", keys: "s" },
    Command { id: :clear_choice, label: "Choose none", keys: "escape" },
    Command { id: :zoom(1.5), label: "Zoom in", keys: "plus" },
    Command { id: :zoom(1 / 1.5), label: "Zoom out", keys: "-" },
    Command { id: :follow_advice, label: "Do as the helper says", keys: "d" },
    Command { id: :toggle_helper, label: "Let the helper work, or take over", keys: "a" },
    Command { id: :toggle_aim(:hospital), label: "Aim at the hospital, or stop", keys: "1" },
    Command { id: :toggle_aim(:waterworks), label: "Aim at the waterworks, or stop", keys: "2" },
    Command { id: :toggle_aim(:care_home), label: "Aim at the care home, or stop", keys: "3" },
    Command { id: :new_town, label: "New town", keys: "n" },
    Command { id: :start_over, label: "Start this night over", keys: "r" },
    Command { id: :help, label: "How to play", keys: "?" },
  ]
}

// Many keyboards have their plus above the equals sign. The help needn't list that.
fn aliases() -> List<Command<Action>> {
  [
    Command { id: :zoom(1.5), label: "Zoom in", keys: "shift+plus" },
    Command { id: :zoom(1.5), label: "Zoom in", keys: "=" },
  ]
}

var listener = shortcuts.Listener()

// The night stands still while this is true.
pub var is_reading_help = false

pub fn press(key: KeyEvent) {
  action = @listener.press(key, commands() + aliases()) else return
  if key.repeat and not action.repeats() { return }
  match action {
    :choose(heading) => session.choose(heading)
    :throw_chosen => session.throw_chosen()
    :clear_choice => session.clear_choice()
    :zoom(scale) => session.zoom(scale)
    :follow_advice => session.follow_advice()
    :toggle_helper => session.let_helper_work(not session.world.is_piloted())
    :toggle_aim(kind) => session.toggle_aim(kind)
    :new_town => session.new_town()
    :start_over => session.start_over()
    :help => @is_reading_help = true
  }
}

pub view Toolbar() {
  <nav class="toolbar" aria-label="Game">
    <button class="ghost small" on.click={session.new_town()}>
      <Icon name={icons.refresh_cw}/>
      <span>"New town"</span>
    </button>
    <button class="ghost small" on.click={@is_reading_help = true}>
      <Icon name={icons.info}/>
      <span>"How to play"</span>
    </button>
  </nav>
  if @is_reading_help { <Help/> }
}

view Help() {
  <dialog.Dialog class="help" aria-label="How to play" on.close={@is_reading_help = false}>
    <div class="help-text">
      <h2 tabindex="-1" autofocus>"Bring the lights back"</h2>
      <p>
        "An ice storm has blacked out the town. Tap switches to carry power outward from the "
        "substations. When a street wakes, all its heaters start at once, and the longer it was dark "
        "the harder they pull. Give each surge time to settle, or a line will trip."
      </p>
      <ul class="key">
        for mark in Mark.all {
          <li><MarkPicture mark={mark}/>{words.meaning(mark)}</li>
        }
      </ul>
      <p>
        "Unless it’s aimed or at work, the helper stays with the switch that it suggests until your "
        "next move, so long as that switch is still green."
      </p>
      <FacilityHelp/>
      <p>"Drag to look around, and scroll or pinch to zoom."</p>
      <shortcuts.Sheet class="wide-only" commands={commands()}/>
    </div>
    <button class="primary" on.click={@is_reading_help = false}>"Back to the town"</button>
  </dialog.Dialog>
}

view FacilityHelp() {
  <p>
    "Three places run on generators while their neighborhoods are dark, and nothing refills a tank. "
    "Tap one in the list, or press 1, 2 or 3, to aim the helper at it. Do so again to stop."
  </p>
  <ul class="sign-key">
    for kind in Kind.all {
      <li>
        <signs.Sign kind={kind} supply={:on_generator}/>
        "{Int(kind) + 1}. {kind.title}, {kind.tank_minutes} min of fuel"
      </li>
    }
    for supply in Supply.all {
      <li><signs.Sign kind={:hospital} supply={supply}/>{words.state(supply)}</li>
    }
  </ul>
}

// A mark as the map draws it, measured in its ring's radii.
view MarkPicture(mark: Mark) {
  color = mark.color.to_srgb() * 255

  <svg
    viewBox="-1 -1 2 2"
    aria-hidden="true"
    data-sign={mark.icon.name}
    fill="none"
    stroke="rgb({F64(color.r.round())} {F64(color.g.round())} {F64(color.b.round())})"
    stroke-linecap="round"
  >
    <circle r="0.88" stroke-width="0.24"/>
    match mark.icon {
      :open_blade => {
        <path d="M-0.44 0 L0.2 -0.48" stroke-width="0.18"/>
        <path d="M-0.44 0 h0 M0.44 0 h0" stroke-width="0.32"/>
      }
      :closed_blade => <path d="M-0.44 0 H0.44" stroke-width="0.34"/>
      :cross => <path d="M-0.32 -0.32 L0.32 0.32 M-0.32 0.32 L0.32 -0.32" stroke-width="0.22"/>
      :beacon => <path d="M0.14 -0.14 h0" stroke-width="0.52"/>
    }
  </svg>
}
