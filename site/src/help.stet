// The page of help.
import widgets/dialog
import ./draw/switches { Mark }
import ./facilities { Kind, Supply }
import ./signs
import ./words

// The night stands still while this is true.
pub var is_open = false

pub fn open() { @is_open = true }

// `children` lists the keys.
pub view Help(children: view()) {
  <dialog.Dialog class="help" aria-label="How to play" on.close={@is_open = false}>
    <div class="help-text">
      <h2 tabindex="-1" autofocus>"Bring the lights back"</h2>
      <p>
        "An ice storm has blacked out the town. Tap switches to carry power outward from the "
        "substations. When a street wakes, all its heaters start at once, and the longer it was dark "
        "the harder they pull. Give each surge time to settle, or a line will trip."
      </p>
      <ul class="key">
        for mark in Mark.all {
          <li><MarkPicture mark={mark}/>{words.meaning(mark)}</li>
        }
      </ul>
      <p>
        "Unless it’s aimed or at work, the helper stays with the switch that it suggests until your "
        "next move, so long as that switch is still green."
      </p>
      <FacilityHelp/>
      <p>"Drag to look around, and scroll or pinch to zoom."</p>
      children()
    </div>
    <button class="primary" on.click={@is_open = false}>"Back to the town"</button>
  </dialog.Dialog>
}

view FacilityHelp() {
  <p>
    "Three places run on generators while their neighborhoods are dark, and nothing refills a tank. "
    "Tap one in the list, or press 1, 2 or 3, to aim the helper at it. Do so again to stop."
  </p>
  <ul class="sign-key">
    for kind in Kind.all {
      <li>
        <signs.Sign kind={kind} supply={:on_generator}/>
        "{Int(kind) + 1}. {kind.title}, {kind.tank_minutes} min of fuel"
      </li>
    }
    for supply in Supply.all {
      <li><signs.Sign kind={:hospital} supply={supply}/>{words.state(supply)}</li>
    }
  </ul>
}

// A mark as the map draws it, measured in its ring's radii.
view MarkPicture(mark: Mark) {
  color = mark.color.to_srgb() * 255

  <svg
    viewBox="-1 -1 2 2"
    aria-hidden="true"
    data-sign={mark.icon.name}
    fill="none"
    stroke="rgb({F64(color.r.round())} {F64(color.g.round())} {F64(color.b.round())})"
    stroke-linecap="round"
  >
    <circle r="0.88" stroke-width="0.24"/>
    match mark.icon {
      :open_blade => {
        <path d="M-0.44 0 L0.2 -0.48" stroke-width="0.18"/>
        <path d="M-0.44 0 h0 M0.44 0 h0" stroke-width="0.32"/>
      }
      :closed_blade => <path d="M-0.44 0 H0.44" stroke-width="0.34"/>
      :cross => <path d="M-0.32 -0.32 L0.32 0.32 M-0.32 0.32 L0.32 -0.32" stroke-width="0.22"/>
      :beacon => <path d="M0.14 -0.14 h0" stroke-width="0.52"/>
    }
  </svg>
}
