// A plain model of which switch the helper stays with. Unless it's aimed or at work, it keeps the
// one that it suggests until the player's next move, or until that switch is no longer green. The
// model is played beside a world, on a night of its own whose helper never stays with anything.
import ./facilities { Kind }
import ./grid { Grid }
import ./night { Night }
import ./pilot { Pilot }
import ./world { World }

type Step = wait(ticks: u8) | follow_advice | tap(u8) | toggle_helper | toggle_aim(Kind)
type Steps = List<Step> where it.size <= 12

type Model { night: Night, pilot: Pilot? = none, staying_with: Size? = none }

// Closing it would bring power somewhere, and take no line over its rating.
fn is_green(grid: Grid, line: Size) -> Bool {
  var after = copy grid
  if after.close(line) is not none { return false }
  for id, other in after.lines {
    if after.load_on(id) > max(grid.load_on(id), other.rating) { return false }
  }

  after.wiring.places.count(place => place.root == 0)
    > grid.wiring.places.count(place => place.root == 0)
}

fn Model.think_afresh(edit self) {
  is_by_hand = @pilot is none and @night.goal is none
  @staying_with = if is_by_hand and @night.advice.step is :close(best) { best.line } else { none }
}

fn Model.tick(edit self) {
  _ = @night.tick(:helper)
  if edit @pilot is some(pilot) { _ = pilot.work(edit @night) }
  if @staying_with is not some(line) or not is_green(@night.grid, line) { @think_afresh() }
}

fn expect_agreement(world: World, model: Model) {
  expect world.night.grid == model.night.grid
  if model.staying_with is some(line) {
    expect world.night.advice.step is :close(suggestion) and suggestion.line == line
  } else {
    expect world.night.advice == model.night.advice
  }
}

fn set_piloted(edit world: World, edit model: Model, is_piloted: Bool) {
  world.set_piloted(is_piloted)
  model.pilot = if is_piloted { Pilot() } else { none }
  model.think_afresh()
}

fn operate(edit world: World, edit model: Model, line: Size) {
  set_piloted(edit world, edit model, false)
  expect world.operate(line) == model.night.operate(line)
  model.think_afresh()
}

test "the helper's advice and its work agree with a plain model" (seed: u32, steps: Steps) {
  set_time_limit(4m)
  var world = World(seed), model = Model { night: world.night }
  model.think_afresh()

  // After half a tick, each tenth of a second is one tick, however it's rounded.
  _ = world.advance(0.05)
  for step in steps {
    match step {
      :wait(ticks) => for _ in 0..ticks {
        _ = world.advance(0.1)
        model.tick()
        expect_agreement(world, model)
      }
      :follow_advice => if world.night.advice.line() is some(line) {
        operate(edit world, edit model, copy line)
      }
      :tap(line) => operate(edit world, edit model, Int(line) % model.night.grid.lines.size)
      :toggle_helper => set_piloted(edit world, edit model, model.pilot is none)
      :toggle_aim(kind) => {
        world.toggle_aim(kind)
        if model.night.toggle_aim(kind) { model.think_afresh() }
      }
    }

    expect_agreement(world, model)
  }
}
