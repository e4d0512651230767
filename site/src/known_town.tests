// What tests share about town 1, where most of them play, whether or not they open the page.
import ./town { Town }
import ./words
import ./world { World }

pub const seed = 1

// What the helper says after its first three moves, and then once it thinks afresh.
pub const drovers_way = "The switch into Drovers Way would safely relight 130 homes."
pub const fennel_court = "The switch into Fennel Court would safely relight 337 homes."

pub fn line_named(name: Str, town: u32 = seed) -> Size {
  plan = Town(town).layout
  List.filled_by(plan.spans.size, line => words.line_name(plan, line)).find(name)
    else panic("the town has that line")
}

pub fn follow_advice(edit world: World) {
  _ = world.operate(world.night.advice.line() else panic("the helper has a move to offer"))
}
