// The night that's being played, and the player's moves in it.
import ./address
import ./facilities { Kind }
import ./idle
import ./notices
import ./viewport
import ./world { World }

pub var world = first_world()

pub fn pick_town() -> u32 { u32(Random.below(100_000)) }

fn first_world() -> World { World(address.town_asked_for() else pick_town()) }

// app.stet claims that this is only called with no work to lose, or once the player has agreed.
pub fn begin(seed: u32) {
  // Every notice is about the night that's being played. Only this replaces a night (app.stet).
  claim notices.pending.queue.is_empty()

  is_piloted = @world.is_piloted()
  @world = World(seed)
  @world.set_piloted(is_piloted)
  viewport.reset()
  notices.clear()
}

pub fn advance(seconds: F32) {
  fuel_before = @world.night.facilities.map(facility => facility.fuel_ticks(@world.night.grid))
  for news in @world.advance(seconds) { notices.announce(news, @world.town.layout) }
  notices.warn_of_fuel(@world.night, fuel_before)
}

pub fn let_helper_work(is_working: Bool) {
  idle.note_touch()
  @world.set_piloted(is_working)
  if is_working { viewport.turn_to_helper() }
}

pub fn toggle_aim(kind: Kind) {
  @world.toggle_aim(kind)
  site = @world.night.facility(kind).site
  if @world.night.goal == site { viewport.turn_to_aim(site) }
}

pub fn follow_advice() {
  viewport.turn_to_helper()
  if @world.night.advice.line() is some(line) { operate(line) }
}

pub fn operate(line: Size) {
  let_helper_work(false)
  notices.announce(@world.operate(line), @world.town.layout)
}
