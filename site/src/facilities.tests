import ./night { Night }
import ./samples { run_for, sample, spur, west_breaker, west_feeder }
import ./town { Town }
import ./wiring

fn neighborhoods(seed: u32) -> List<Text> {
  town = Town(seed)
  Night(town, seed).facilities.map(facility => town.layout.sites[facility.site].name)
}

test "the places take the most homes, then the fewest, and then the longest wait" {
  expect neighborhoods(1) == ["Fennel Court", "School Lane", "Glebe Road"]

  // Market End has waited longest too.
  expect neighborhoods(12) is ["Market End", _, "Glebe Road"]
}

test "ties go to the first name" {
  // Pinfold has 139 homes as well.
  expect neighborhoods(19)[0] == "Beacon Rise"

  alike = Grid.new(wiring.Wiring(5, []), [], List.filled(5, homes.Homes { count: 9 }))
  names: List<Text> = ["Above", "Yew", "Elm", "Oak", "Ash"]
  expect place(alike, names).map(facility => names[facility.site]) == ["Ash", "Elm", "Oak"]
}

fn reading(facility: Facility, grid: Grid) -> (Supply, Int, Int) {
  (facility.supply(grid), facility.fuel_ticks(grid), facility.ticks_without_power(grid))
}

test "a generator rests while its neighborhood is lit, and restarts with what's left" {
  var grid = sample(10, [west_breaker, west_feeder])
  hospital = Facility { kind: :hospital, site: 5, waited_before: 50 }
  expect reading(hospital, grid) == (:on_generator, 300, 0)

  _ = run_for(edit grid, 100)
  expect grid.close(spur) is none
  _ = run_for(edit grid, 500)
  expect reading(hospital, grid) == (:on_grid, 200, 0)

  grid.open(spur)
  _ = run_for(edit grid, 199)
  expect reading(hospital, grid) == (:on_generator, 1, 0)
  _ = run_for(edit grid, 1)
  expect reading(hospital, grid) == (:without_power, 0, 0)

  _ = run_for(edit grid, 30)
  expect grid.close(spur) is none
  _ = run_for(edit grid, 30)
  expect reading(hospital, grid) == (:on_grid, 0, 30)

  grid.damage(spur)
  _ = run_for(edit grid, 5)
  expect reading(hospital, grid) == (:without_power, 0, 35)
}

test "each alarm sounds once, however the tank is read and wherever it rests" (burns: List<u8>) {
  var fuel = 300, sounded = List<Alarm>()
  for burn in burns.map(ticks => Int(ticks) % 4 * 25) + [300, 0] {
    left = max(fuel - burn, 0)
    sounded += Alarm.all.filter(alarm => alarm.sounds(fuel, left))
    fuel = left
  }

  expect sounded == [:low, :empty]
}
