// The map in the window: where it is, which switch has a preview, and what the player's hands can
// do to it.
import shading { Vec2, vec2 }
import extra/gestures { Motion }
import ./camera { Camera }
import ./gaze { Act, Gaze }
import ./preview { Preview }
import ./room { Covers }
import ./session

// How near to a switch the pointer has to be, in CSS pixels.
const reach: F32 = 26

pub var lens = Camera(vec2(1280, 800))
var following = Gaze.helper

// As they were measured at the last frame.
pub var covers = Covers {}

// The line whose switch has a preview: the pointer rests on it, the arrows chose it, or it has just
// refused a tap.
pub var previewed: Size? = none

pub live shown = if @previewed is some(line) {
  preview.of_switch(session.world.night.grid, line, session.world.statuses[line])
} else {
  Preview {}
}

// ## Following

fn note(act: Act) { @following = gaze.after(act, @following) }

// Call this at each frame. The panels can grow and the window can turn, so what was brought into
// view has to be cleared of them again.
pub fn steer(seconds: F32, window: Vec2, covers_now: Covers) {
  @lens.resize(window)
  @covers = covers_now
  plan = session.world.town.layout
  match @following.subject(session.world.night.goal, @previewed) {
    some(:helper) => {
      ringed = session.world.night.advice.line().map(line => plan.spans[line].switch)
      @lens.glide_toward(ringed, @covers.all(), seconds)
    }
    some(:switch(line)) => @lens.keep_clear(plan.spans[line].switch, @covers.all())
    some(:sign(site)) => @lens.keep_clear(plan.sites[site].at, @covers.all())
    none => {}
  }
}

pub fn turn_to_helper() { note(:turn_to_helper) }

pub fn turn_to_aim(site: Size) {
  @previewed = none
  note(:aim)
  @lens.center_on(session.world.town.layout.sites[site].at, @covers.all())
}

// For a new night.
pub fn reset() {
  @previewed = none
  turn_to_helper()
  @lens = Camera(@lens.window)
}

// ## The mouse and fingers

pub fn move_camera(motion: Motion) {
  @previewed = none
  note(:move_map)
  @lens.follow(motion)
}

fn switch_under(event: PointerEvent) -> Size? {
  at = @lens.to_town(vec2(F32(event.x), F32(event.y)))
  session.world.town.layout.switch_near(at, reach / @lens.scale)
}

pub fn hover(event: PointerEvent) {
  if not event.touch { @previewed = switch_under(event) }
}

pub fn leave(event: PointerEvent) {
  if not event.touch { @previewed = none }
}

pub fn tap(event: PointerEvent) {
  @previewed = none
  line = switch_under(event) else return
  note(:tap_switch)
  session.operate(line)

  // A finger can't hover, so a switch that has refused it shows why until the next touch.
  if session.world.statuses[line] is :refuses(_) { @previewed = line }
}

// ## The keys

// The first press chooses the helper's switch, or else the one nearest the middle of the window.
pub fn choose(heading: Vec2) {
  plan = session.world.town.layout
  line = if @previewed is some(from) {
    plan.switch_toward(from, heading) else from
  } else {
    session.world.night.advice.line()
      else plan.switch_near(@lens.center, F32.infinity())
      else panic("a town has switches")
  }

  @previewed = line
  note(:choose(line))
  @lens.bring_into_view(plan.spans[line].switch, @covers.all())
}

pub fn clear_preview() { @previewed = none }

pub fn throw_previewed() {
  if @previewed is some(line) { session.operate(line) }
}

// The previewed switch stays where it is, or else the middle of the window does.
pub fn zoom(scale: F64) {
  at = if @previewed is some(line) {
    session.world.town.layout.spans[line].switch
  } else {
    @lens.center
  }

  pixel = @lens.to_window(at)
  note(:zoom_by_key)
  @lens.follow(Motion { x: F64(pixel.x), y: F64(pixel.y), scale })
}
