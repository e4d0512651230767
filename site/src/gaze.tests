// A plain model, which keeps a flag for each thing that the view has to remember.
type Model { follows_helper: Bool = true, waits_for_aim: Bool = false, asked_for: Subject? = none }

const aimed_site = 7

fn Model.after(self, act: Act) -> Model {
  match act {
    :turn_to_helper => Model {}
    :move_map => Model { ..self, follows_helper: false, asked_for: none }
    :choose(line) => Model { ..self, follows_helper: false, asked_for: :switch(line) }
    :aim => Model { ..self, waits_for_aim: true, asked_for: :sign(aimed_site) }
    :tap_switch => Model { ..self, follows_helper: false }
    :zoom_by_key => Model { ..self, asked_for: none }
  }
}

fn Model.subject(self, goal: Size?, previewed: Size?) -> Subject? {
  if @follows_helper and not (@waits_for_aim and goal is not none) { return :helper }
  is_current = match try @asked_for {
    :switch(line) => previewed == line
    :sign(site) => goal == site
    :helper => false
  }

  if is_current { @asked_for } else { none }
}

const acts: List<Act> = [
  :turn_to_helper, :move_map, :choose(1), :choose(2), :aim, :tap_switch, :zoom_by_key,
]

const goals: List<Size?> = [none, aimed_site]
const previews: List<Size?> = [none, 1, 2]

fn expect_agreement(gaze: Gaze, model: Model, acts_left: Int) {
  for goal in goals {
    for previewed in previews {
      expect gaze.subject(goal, previewed) == model.subject(goal, previewed)
    }
  }

  if acts_left == 0 { return }
  for act in acts {
    expect_agreement(after(act, gaze), model.after(act), acts_left - 1)
  }
}

test "after any five acts, the view follows what a plain model says" {
  expect_agreement(:helper, Model {}, 5)
}
