// What the view follows, and how that changes with what the player does.

// A `sign` is that of the place that the helper is aimed at, and a `switch` is the one that the
// arrows chose. The two cases that end in `then_helper` go back to the helper when the aim ends.
pub type Gaze = helper | sign_then_helper | still_then_helper | sign | switch(line: Size) | still

// Following the helper's advice, setting it to work and beginning a night all turn to it.
pub type Act = turn_to_helper | move_map | choose(line: Size) | aim | tap_switch | zoom_by_key

pub table after(act: Act, gaze: Gaze) -> Gaze {
  :turn_to_helper | _                             => :helper
  :move_map       | _                             => :still
  :choose(line)   | _                             => :switch(line)

  // An aim only interrupts the following of the helper.
  :aim            | :helper or :sign_then_helper or :still_then_helper => :sign_then_helper
  :aim            | _                             => :sign

  // A player who taps a switch has gone their own way, but what they asked to see stays in sight.
  :tap_switch     | :helper or :still_then_helper => :still
  :tap_switch     | :sign_then_helper             => :sign
  :tap_switch     | _                             => gaze

  // A key's zoom lets go of a sign or a switch, but not of the helper.
  :zoom_by_key    | :sign_then_helper             => :still_then_helper
  :zoom_by_key    | :sign or :switch(_)           => :still
  :zoom_by_key    | _                             => gaze
}

pub type Subject = helper | switch(line: Size) | sign(site: Size)

// What to keep in sight now, if anything. `goal` is the site that the helper is aimed at. A chosen
// switch counts only while it's the one that's `previewed`.
pub fn Gaze.subject(self, goal: Size?, previewed: Size?) -> Subject? {
  match self {
    :helper => :helper
    :sign_then_helper | :still_then_helper if goal is none => :helper
    :sign_then_helper | :sign => :sign(try goal)
    :switch(line) if previewed == line => :switch(line)
    :switch(_) | :still_then_helper | :still => none
  }
}
