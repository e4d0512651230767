// The page's state, and what the player's hands can do to it.
import shading { Vec2, vec2 }
import extra/gestures { Motion }
import ./address
import ./camera { Camera }
import ./facilities { Kind }
import ./idle
import ./notices
import ./preview { Preview }
import ./room { Covers }
import ./world { World }

// How near to a switch the pointer has to be, in CSS pixels.
const reach: F32 = 26

// The camera keeps the helper's switch in sight, until the player goes their own way.
var follows_helper = true

// It stays on a place that's been aimed at until the aim ends, or the player turns to the helper.
var stays_on_aim = false

// What the arrows or an aim last brought into view. The panels can grow and the window can turn, so
// it's kept clear until the player moves the map or turns to the helper.
type Sight = switch(line: Size) | sign(site: Size)
var in_sight: Sight? = none

// As they were measured at the last frame.
pub var covers = Covers {}
pub var world = first_world()
pub var lens = Camera(vec2(1280, 800))

// The line whose switch the pointer is resting on, or the arrow keys have chosen.
pub var hovered: Size? = none

pub live shown = if @hovered is some(line) {
  preview.of_switch(@world.night.grid, line, @world.statuses[line])
} else {
  Preview {}
}

pub fn pick_town() -> u32 { u32(Random.below(100_000)) }

fn first_world() -> World { World(address.town_asked_for() else pick_town()) }

pub fn advance(seconds: F32, window: Vec2, covers_now: Covers) {
  @lens.resize(window)
  @covers = covers_now
  fuel_before = @world.night.facilities.map(facility => facility.fuel_ticks(@world.night.grid))
  for news in @world.advance(seconds) { notices.announce(news, @world.town.layout) }
  notices.warn_of_fuel(@world.night, fuel_before)
  steer_camera(seconds)
}

fn steer_camera(seconds: F32) {
  plan = @world.town.layout
  is_held = @stays_on_aim and @world.night.goal is not none
  if @follows_helper and not is_held {
    @lens.glide_toward(
      @world.night.advice.line().map(line => plan.spans[line].switch),
      @covers.all(),
      seconds,
    )
  } else if @in_sight is some(:switch(line)) and @hovered == line {
    @lens.keep_clear(plan.spans[line].switch, @covers.all())
  } else if @in_sight is some(:sign(site)) and @world.night.goal == site {
    @lens.keep_clear(plan.sites[site].at, @covers.all())
  }
}

pub fn let_helper_work(is_working: Bool) {
  idle.note_touch()
  @world.set_piloted(is_working)
  if is_working { turn_to_helper() }
}

fn turn_to_helper() {
  (@follows_helper, @stays_on_aim, @in_sight) = (true, false, none)
}

// app.stet claims that this is only called with no work to lose, or once the player has agreed.
pub fn begin(seed: u32) {
  // Every notice is about the night that's being played. Only this replaces a night (app.stet).
  claim notices.pending.queue.is_empty()

  is_piloted = @world.is_piloted()
  @hovered = none
  turn_to_helper()
  @world = World(seed)
  @world.set_piloted(is_piloted)
  @lens = Camera(@lens.window)
  notices.clear()
}

pub fn move_camera(motion: Motion) {
  (@hovered, @follows_helper, @in_sight) = (none, false, none)
  @lens.follow(motion)
}

fn switch_under(event: PointerEvent) -> Size? {
  at = @lens.to_town(vec2(F32(event.x), F32(event.y)))
  @world.town.layout.switch_near(at, reach / @lens.scale)
}

pub fn hover(event: PointerEvent) {
  if not event.touch { @hovered = switch_under(event) }
}

pub fn leave(event: PointerEvent) {
  if not event.touch { @hovered = none }
}

pub fn tap(event: PointerEvent) {
  @hovered = none
  line = switch_under(event) else return
  @follows_helper = false
  operate(line)

  // A finger can't hover, so a switch that has refused it shows why until the next touch.
  if @world.statuses[line] is :refuses(_) { @hovered = line }
}

// The first press chooses the helper's switch, or else the one nearest the middle of the window.
pub fn choose(heading: Vec2) {
  plan = @world.town.layout
  line = if @hovered is some(from) {
    plan.switch_toward(from, heading) else from
  } else {
    @world.night.advice.line()
      else plan.switch_near(@lens.center, F32.infinity())
      else panic("a town has switches")
  }

  (@hovered, @follows_helper, @in_sight) = (line, false, :switch(line))
  @lens.bring_into_view(plan.spans[line].switch, @covers.all())
}

pub fn clear_choice() { @hovered = none }

pub fn throw_chosen() {
  if @hovered is some(line) { operate(line) }
}

// The chosen switch stays where it is, or else the middle of the window does.
pub fn zoom(scale: F64) {
  at = if @hovered is some(line) { @world.town.layout.spans[line].switch } else { @lens.center }
  pixel = @lens.to_window(at)
  @in_sight = none
  @lens.follow(Motion { x: F64(pixel.x), y: F64(pixel.y), scale })
}

pub fn toggle_aim(kind: Kind) {
  @world.toggle_aim(kind)
  site = @world.night.facility(kind).site
  if @world.night.goal != site { return }
  (@hovered, @stays_on_aim, @in_sight) = (none, true, :sign(site))
  @lens.center_on(@world.town.layout.sites[site].at, @covers.all())
}

pub fn follow_advice() {
  turn_to_helper()
  if @world.night.advice.line() is some(line) { operate(line) }
}

fn operate(line: Size) {
  let_helper_work(false)
  notices.announce(@world.operate(line), @world.town.layout)
}
