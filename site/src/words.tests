import shading { Vec2 }
import ./advice { advise }
import ./layout { Site, Span }
import ./river { River }
import ./samples {
  back_lane, east_breaker, east_feeder, sample, spur, tie, west_breaker, west_feeder,
}

// Names for the sample grid's sites. Where they are doesn't matter here.
fn sample_plan() -> Layout {
  nowhere = Vec2.zero()
  Layout {
    river: River { phase: 0 },
    sites: ["beyond", "West", "East", "Ash", "Birch", "Cedar"].map(name => Site {
      name,
      at: nowhere,
    }),
    spans: sample(0, []).wiring.ends.map(ends => Span {
      ends,
      gauge: if ends.has(0) { :breaker } else { :lateral },
      from: nowhere,
      switch: nowhere,
      to: nowhere,
    }),
  }
}

fn hint_for(grid: Grid, placed: [Facility] = []) -> (Text, Text?) {
  Hint { text, button } = hint(advise(grid), grid, placed, sample_plan())
  (text, button)
}

fn card_for(grid: Grid, line: Size, placed: [Facility] = []) -> Text {
  Card { title, detail } = card(grid, placed, line, status.of_line(grid, line))
  "{title}: {detail}"
}

test "the helper names the place that would wake, from whichever end it's fed" {
  expect hint_for(sample(0, [west_breaker, west_feeder]))
    == ("The switch into Birch would safely relight 200 homes.", "Close it")
  expect hint_for(sample(0, [east_breaker, east_feeder]))
    == ("The switch into Ash would safely relight 100 homes.", "Close it")
  expect hint_for(sample(0, [])) == ("West’s breaker is ready to close.", "Close it")
}

test "an aimed helper says why to close a switch that lights nobody" {
  grid = sample(0, [])
  expect hint(advise(grid, goal: 4), grid, [], sample_plan())
    == Hint { text: "Close East’s breaker, to bring power nearer.", button: "Close it" }
}

test "its button says what it will do, and there's none while it waits" {
  var grid = sample(0, [west_breaker, east_breaker, tie, spur])
  grid.damage(spur)
  expect hint_for(grid) == ("Cut the line from Ash to Cedar. It’s down.", "Cut it")

  grid = sample(250, [west_breaker, east_breaker, spur, back_lane]).cooled(5000)
  expect hint_for(grid)
    == ("Too many cold homes are joined together. Open the line from Ash to Cedar.", "Open it")

  grid = sample(250, [west_breaker, east_breaker, west_feeder, tie]).settled().cooled(50)
  expect hint_for(grid)
    == (
      "Nothing more fits as things are. Open the line from Ash to Birch, and feed those homes another way.",
      "Open it",
    )

  grid = sample(40, [west_breaker, west_feeder, spur])
  grid.take_out(east_breaker, 100)
  expect hint_for(grid) == ("Nothing more fits yet. Let the surges settle.", none)
}

test "with no switch to suggest, it says only what it knows" {
  // The spur reaches Cedar, but can't carry it, and the crew's line is no use.
  var grid = sample(0, [east_breaker, east_feeder, tie]).cooled(5000)
  grid.take_out(west_breaker, 100)
  expect status.of_line(grid, spur) is :too_heavy(_)
  expect hint_for(grid)
    == ("No switch can safely light any more yet. A crew is still at work.", none)

  // It's only evening things out here, and the east feeder carries 240 kW of its 800.
  grid = sample(0, [east_breaker, west_breaker, east_feeder, tie]).cooled(5000)
  expect hint_for(grid).0.starts_with("Nothing more fits as things are. Open the line from Ash")

  grid = sample(0, [east_breaker, west_breaker, east_feeder, west_feeder]).cooled(5000)
  expect hint_for(grid).0.starts_with("The helper can’t find a way on.")
}

test "a switch's card gives the homes, the watts and the fullest line" {
  // After an hour each home wants 1,400 watts, and the west breaker is rated for 400 kW.
  var grid = sample(60, [west_breaker, west_feeder])
  expect card_for(grid, spur)
    == "Close to light 50 homes: They would wake at 70 kW, and take the fullest line to 53%."
  expect card_for(grid, tie)
    == "Too heavy for now: 200 homes. They would wake at 280 kW, and take the fullest line to 105%."

  expect grid.close(spur) is none
  expect card_for(grid, west_feeder) == "Open to drop 150 homes: It carries 210 kW of its 500 kW."

  grid.take_out(back_lane, 11)
  expect card_for(grid, back_lane) == "A crew is here: They need another 3 min."
}

// A place in a sample grid whose neighborhood has been on its generator from the first minute.
fn facility_at(kind: Kind, site: Size) -> Facility { Facility { kind, site, waited_before: 0 } }

test "a place's minutes are rounded up" {
  (hospital, grid) = (facility_at(:hospital, 3), sample(0, []))
  ticks: List<u16> = [4, 5, 299, 300, 301, 596]
  expect ticks.map(dark => reading(hospital, grid.cooled(dark))) == [
    "60 min of fuel", "59 min of fuel", "1 min of fuel", "for 0 min", "for 1 min", "for 1 h 00 min",
  ]
  expect reading(hospital, sample(60, [west_breaker, west_feeder])) == "0 min of fuel"
  expect reading(hospital, sample(93, [west_breaker, west_feeder])) == "after 33 min out"
}

const in_ash_birch_and_cedar: List<Facility> = [
  facility_at(:hospital, 3), facility_at(:waterworks, 4), facility_at(:care_home, 5),
]

test "a card names just the places that its switch would light or drop" {
  placed = in_ash_birch_and_cedar
  var grid = sample(60, [west_breaker, west_feeder])
  expect card_for(grid, spur, placed: placed)
    .starts_with("Close to light 50 homes and the care home:")
  expect card_for(grid, tie, placed: placed)
    .starts_with("Too heavy for now: 200 homes and the waterworks.")

  grid = sample(0, [west_breaker, west_feeder, tie, spur])
  expect card_for(grid, tie, placed: placed)
    .starts_with("Open to drop 200 homes and the waterworks:")
  expect card_for(grid, west_feeder, placed: placed)
    .starts_with("Open to drop 350 homes, the hospital, the waterworks and the care home:")
}

test "the advice to open a live line names the place that it would drop" {
  grid = sample(250, [west_breaker, east_breaker, west_feeder, tie]).settled().cooled(50)
  expect hint_for(grid, placed: in_ash_birch_and_cedar).0.ends_with(
    "Open the line from Ash to Birch, and feed those homes and the waterworks another way."
  )
}
