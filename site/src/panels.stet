// The words and buttons that lie over the town.
import browser
import page
import shading { vec2 }
import ./layout { substation_count }
import ./leaving
import ./room { Area, Covers }
import ./session
import ./viewport
import ./words

// Where the panels are now, which depends on the window, the font and their words.
pub fn measure() -> Covers {
  Covers {
    panels: [".progress", ".legend", ".toolbar", ".facilities", ".helper"].filter_map(area_of),
    notices: [".notice-room"].filter_map(area_of),
  }
}

fn area_of(selector: Str) -> Area? {
  box = try page.rect(selector)
  Area.covering(vec2(F32(box.x), F32(box.y)), vec2(F32(box.width), F32(box.height)))
}

pub view Progress() {
  live total = session.world.night.grid.homes.sum(site => Int(site.count))
  live lit = @total - session.world.night.grid.dark_homes()
  live average_wait = session.world.night.average_wait()

  <header class="progress">
    <h1>"Street by Street, the Lights"</h1>
    <p class="town">"Town {session.world.seed}"</p>
    <p class="count"><strong>{@lit.with_commas()}</strong>" of {@total.with_commas()} homes lit"</p>
    <progress aria-label="Homes lit" max={@total} value={@lit}></progress>
    <p class="wait">"Average wait {words.duration(@average_wait)}"</p>
  </header>
}

pub view Legend() {
  <figure class="legend">
    <figcaption>"How long a street waited"</figcaption>
    <div class="tints"></div>
    <div class="hours"><span>"2 h"</span><span>"5 h"</span><span>"8 h+"</span></div>
  </figure>
}

pub view Helper() {
  live hint = words.helper_says(session.world.night, session.world.town.layout)

  <section class="helper" aria-label="The helper">
    <p class="hint">{@hint.text}</p>
    <label class="auto">
      <input
        type="checkbox"
        role="switch"
        checked={session.world.is_piloted()}
        on.change={session.let_helper_work(checked)}
      />
      "Let the helper work"
    </label>
    <button class="primary" disabled={@hint.button is none} on.click={session.follow_advice()}>
      {@hint.button else "Wait"}
    </button>
  </section>
}

pub view Finale() {
  // These buttons appear where the helper's was, so a press that was meant for it mustn't count.
  live is_new = session.world.seconds_won < 2

  <section class="helper finale" aria-label="The night's result">
    <div class="hint">
      <h2>"Every light is on"</h2>
      <p>{words.verdict(session.world.night, session.world.rival_night())}</p>
      <p>{words.facilities_verdict(session.world.night, session.world.rival_night())}</p>
    </div>
    <button disabled={@is_new} on.click={leaving.start_over()}>"Play it again"</button>
    <button class="primary" disabled={@is_new} on.click={leaving.new_town()}>"Next town"</button>
  </section>
}

// A card stays this many CSS pixels from the window's edge and the panels.
const card_margin = 4

fn area_of_switch(line: Size) -> Area {
  viewport.lens.area_around(session.world.town.layout.spans[line].switch)
}

// Frames a switch, and says what a tap on it would do.
pub view SwitchCard(line: Size) {
  var size = vec2(0, 0)
  live card = words.card(
    session.world.night.grid,
    session.world.night.facilities,
    line,
    session.world.statuses[line],
  )
  live pixel = viewport.lens.to_window(session.world.town.layout.spans[line].switch)
  live place = room.place_card(
    @size,
    area_of_switch(line),
    if session.world.night.advice.line() is some(ringed) { [area_of_switch(ringed)] } else { [] },
    viewport.lens.area(),
    viewport.covers,
  )

  fn watch_size(card_element: HTMLElement) {
    ResizeObserver(_ => {
      @size =
        vec2(F32(card_element.offset_width), F32(card_element.offset_height)) + card_margin * 2
    }).observe(card_element)
  }

  <div class="chosen" style.left="{F64(@pixel.x)}px" style.top="{F64(@pixel.y)}px"></div>
  <div
    class="switch-card"
    role="presentation"
    class.over-panel={viewport.covers.panels.any(panel => panel.overlaps(@place))}
    style.left="{@place.left + card_margin}px"
    style.top="{@place.top + card_margin}px"
    on.mount={watch_size(element)}
    on.click={viewport.clear_preview()}
  >
    <div role="tooltip">
      <b>{@card.title}</b>
      <p>{@card.detail}</p>
    </div>
  </div>
}

pub view SubstationLabels() {
  for breaker in 0..substation_count { <SubstationLabel breaker={breaker}/> }
}

view SubstationLabel(breaker: Size) {
  live site = session.world.town.layout.sites[breaker + 1]
  live span = session.world.town.layout.spans[breaker]

  // It sits on the line that comes from out of town, far enough for its font to hide no switch.
  live pixel = viewport.lens.to_window(@span.switch)
  live rems = (@span.from - @span.to).normalize_or_zero() * vec2(2.875, 1.75)
  live percent = session.world.loads[breaker] * 100 / session.world.night.grid.lines[breaker].rating
  live state = match session.world.statuses[breaker] {
    :closed => "{@percent}%"
    :mending(_) => "in repair"
    else => "off"
  }

  <p
    class="substation"
    class.over={@percent >= 100}
    style.margin="{F64(@rems.y)}rem 0 0 {F64(@rems.x)}rem"
    style.left="{F64(@pixel.x)}px"
    style.top="{F64(@pixel.y)}px"
  >
    "{@site.name.replace(" substation", "")} " <b>{@state}</b>
  </p>
}
