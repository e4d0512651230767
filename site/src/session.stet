// The page's state, and what the player's hands can do to it.
import shading { Vec2, vec2 }
import extra/gestures { Motion }
import ./address
import ./camera { Camera }
import ./facilities { Kind }
import ./gaze { Act, Gaze }
import ./idle
import ./notices
import ./preview { Preview }
import ./room { Covers }
import ./world { World }

// How near to a switch the pointer has to be, in CSS pixels.
const reach: F32 = 26

// As they were measured at the last frame.
pub var covers = Covers {}
pub var world = first_world()
pub var lens = Camera(vec2(1280, 800))
var following = Gaze.helper

// The line whose switch has a preview: the pointer rests on it, the arrows chose it, or it has just
// refused a tap.
pub var previewed: Size? = none

pub live shown = if @previewed is some(line) {
  preview.of_switch(@world.night.grid, line, @world.statuses[line])
} else {
  Preview {}
}

pub fn pick_town() -> u32 { u32(Random.below(100_000)) }

fn first_world() -> World { World(address.town_asked_for() else pick_town()) }

pub fn advance(seconds: F32, window: Vec2, covers_now: Covers) {
  @lens.resize(window)
  @covers = covers_now
  fuel_before = @world.night.facilities.map(facility => facility.fuel_ticks(@world.night.grid))
  for news in @world.advance(seconds) { notices.announce(news, @world.town.layout) }
  notices.warn_of_fuel(@world.night, fuel_before)
  steer_camera(seconds)
}

fn steer_camera(seconds: F32) {
  plan = @world.town.layout
  match @following.subject(@world.night.goal, @previewed) {
    some(:helper) => {
      ringed = @world.night.advice.line().map(line => plan.spans[line].switch)
      @lens.glide_toward(ringed, @covers.all(), seconds)
    }
    some(:switch(line)) => @lens.keep_clear(plan.spans[line].switch, @covers.all())
    some(:sign(site)) => @lens.keep_clear(plan.sites[site].at, @covers.all())
    none => {}
  }
}

fn note(act: Act) { @following = gaze.after(act, @following) }

pub fn let_helper_work(is_working: Bool) {
  idle.note_touch()
  @world.set_piloted(is_working)
  if is_working { note(:turn_to_helper) }
}

// app.stet claims that this is only called with no work to lose, or once the player has agreed.
pub fn begin(seed: u32) {
  // Every notice is about the night that's being played. Only this replaces a night (app.stet).
  claim notices.pending.queue.is_empty()

  is_piloted = @world.is_piloted()
  @previewed = none
  note(:turn_to_helper)
  @world = World(seed)
  @world.set_piloted(is_piloted)
  @lens = Camera(@lens.window)
  notices.clear()
}

pub fn move_camera(motion: Motion) {
  @previewed = none
  note(:move_map)
  @lens.follow(motion)
}

fn switch_under(event: PointerEvent) -> Size? {
  at = @lens.to_town(vec2(F32(event.x), F32(event.y)))
  @world.town.layout.switch_near(at, reach / @lens.scale)
}

pub fn hover(event: PointerEvent) {
  if not event.touch { @previewed = switch_under(event) }
}

pub fn leave(event: PointerEvent) {
  if not event.touch { @previewed = none }
}

pub fn tap(event: PointerEvent) {
  @previewed = none
  line = switch_under(event) else return
  note(:tap_switch)
  operate(line)

  // A finger can't hover, so a switch that has refused it shows why until the next touch.
  if @world.statuses[line] is :refuses(_) { @previewed = line }
}

// The first press chooses the helper's switch, or else the one nearest the middle of the window.
pub fn choose(heading: Vec2) {
  plan = @world.town.layout
  line = if @previewed is some(from) {
    plan.switch_toward(from, heading) else from
  } else {
    @world.night.advice.line()
      else plan.switch_near(@lens.center, F32.infinity())
      else panic("a town has switches")
  }

  @previewed = line
  note(:choose(line))
  @lens.bring_into_view(plan.spans[line].switch, @covers.all())
}

pub fn clear_choice() { @previewed = none }

pub fn throw_chosen() {
  if @previewed is some(line) { operate(line) }
}

// The chosen switch stays where it is, or else the middle of the window does.
pub fn zoom(scale: F64) {
  at = if @previewed is some(line) { @world.town.layout.spans[line].switch } else { @lens.center }
  pixel = @lens.to_window(at)
  note(:zoom_by_key)
  @lens.follow(Motion { x: F64(pixel.x), y: F64(pixel.y), scale })
}

pub fn toggle_aim(kind: Kind) {
  @world.toggle_aim(kind)
  site = @world.night.facility(kind).site
  if @world.night.goal != site { return }
  @previewed = none
  note(:aim)
  @lens.center_on(@world.town.layout.sites[site].at, @covers.all())
}

pub fn follow_advice() {
  note(:turn_to_helper)
  if @world.night.advice.line() is some(line) { operate(line) }
}

fn operate(line: Size) {
  let_helper_work(false)
  notices.announce(@world.operate(line), @world.town.layout)
}
