// The three places as the page shows them: a sign on the map for each, and a list that aims the
// helper.
import icons { Icon }
import ./camera { Camera }
import ./draw/switches { Mark }
import ./facilities { Facility, Kind, Supply }
import ./layout { Layout }
import ./session
import ./viewport
import ./words

// The side of a sign that has room, in the same units as a badge's radius.
const full_side: F32 = 32

// Its picture says which place it is, and its style where the power comes from.
pub view Sign(kind: Kind, supply: Supply) {
  <span class="sign" data-kind={kind.name} data-supply={supply.name}>
    match kind {
      :hospital => <Icon name={icons.cross}/>
      :waterworks => <Icon name={icons.droplet}/>
      :care_home => <Icon name={icons.heart}/>
    }
  </span>
}

pub view MapSigns() {
  for facility in session.world.night.facilities { <MapSign facility={facility}/> }
}

view MapSign(facility: Facility) {
  live pixel = viewport.lens.to_window(session.world.town.layout.sites[facility.site].at)
  live side = side_at(facility.site, session.world.town.layout, viewport.lens)

  <div
    class="map-sign"
    style.left="{F64(@pixel.x)}px"
    style.top="{F64(@pixel.y)}px"
    style.--sign-side="{F64(@side)}px"
  >
    <Sign kind={facility.kind} supply={facility.supply(session.world.night.grid)}/>
  </div>
}

// A sign's side in CSS pixels. It shrinks until its corners are clear of the nearest switch's
// badge.
fn side_at(site: Size, plan: Layout, lens: Camera) -> F32 {
  at = plan.sites[site].at
  nearest = plan.switch_near(at, F32.infinity()) else panic("a town has switches")
  room = (plan.spans[nearest].switch - at).length() - Mark.safe.radius * lens.symbol_size()
  min(full_side * lens.symbol_size(), room * 1.4) * lens.scale
}

pub view FacilityList() {
  <ul class="facilities" aria-label="Places with generators">
    for facility in session.world.night.facilities {
      <li><Entry facility={facility}/></li>
    }
  </ul>
}

view Entry(facility: Facility) {
  live supply = facility.supply(session.world.night.grid)
  live reading = words.reading(facility, session.world.night.grid)

  <button
    class="plain facility"
    data-kind={facility.kind.name}
    data-supply={@supply.name}
    aria-pressed={session.world.night.goal == facility.site}
    on.click={session.toggle_aim(facility.kind)}
  >
    <Sign kind={facility.kind} supply={@supply}/>
    <span class="where">
      <b>{facility.kind.title}</b>
      " "
      <span>{session.world.town.layout.sites[facility.site].name}</span>
    </span>
    <span class="state"><span>{words.state(@supply)}</span>" "<span>{@reading}</span></span>
  </button>
}
