// What the page does by itself for someone who only watches.
import ./help
import ./leaving
import ./notices
import ./session

// If nobody has touched anything by this many seconds, the helper sets to work.
const idle_seconds: F32 = 12

// A helper that has finished lets the town be admired for this long, and then goes on to another.
const encore_pause = 25s

var is_untouched = true

// Any press, scroll or key shows that someone is here, whatever it was aimed at.
pub fn note_touch() { @is_untouched = false }

// Setting the helper to work counts as a touch, so this happens only once.
pub fn start_helper_if_due() {
  if @is_untouched and session.world.time > idle_seconds {
    session.let_helper_work(true)
    notices.announce_handover()
  }
}

task encore {
  run while session.world.is_ready_for_encore() and not help.is_open

  await sleep(encore_pause)
  leaving.new_town()
}
