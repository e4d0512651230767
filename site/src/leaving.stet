// Leaving a night, and the question that comes first if there's work to lose.
import router
import widgets/dialog
import ./session

// The ways to drop a night, and what the page asks of each.
table Exit   | question: Str            | agreement: Str {
  new_town   | "Go to a new town?"      | "Leave this town"
  start_over | "Start this night over?" | "Start over"
}

// The night stands still while this is true.
pub live is_asking = drop_night.running

pub fn new_town() { drop_night(:new_town) }

pub fn start_over() { drop_night(:start_over) }

action drop_night(exit: Exit) {
  skip if running

  if session.world.has_work_to_lose() {
    has_agreed = await dialog.confirm(
      exit.question,
      detail: "Your work on this night will be lost.",
      accept: exit.agreement,
      decline: "Keep playing",
      is_destructive: true,
    )
    if not has_agreed { return }
  }

  match exit {
    :new_town => session.begin(session.pick_town())
    :start_over => {
      session.let_helper_work(false)
      session.begin(session.world.seed)
    }
  }
}

task ask_before_leaving {
  run while session.world.has_work_to_lose()

  await router.ask_before_leaving("Leave, and lose your work on this night?")
}
