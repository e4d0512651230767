// The three places as the page shows them.
import icons { Icon }
import ./facilities { Facility, Kind, Supply }
import ./session
import ./words

// Its picture says which place it is, and its style where the power comes from.
pub view Sign(kind: Kind, supply: Supply) {
  <span class="sign" data-kind={kind.name} data-supply={supply.name}>
    match kind {
      :hospital => <Icon name={icons.cross}/>
      :waterworks => <Icon name={icons.droplet}/>
      :care_home => <Icon name={icons.heart}/>
    }
  </span>
}

pub view FacilityList() {
  <ul class="facilities" aria-label="Places with generators">
    for facility in session.world.night.facilities {
      <li><Entry facility={facility}/></li>
    }
  </ul>
}

view Entry(facility: Facility) {
  live supply = facility.supply(session.world.night.grid)
  live reading = words.reading(facility, session.world.night.grid)

  <div class="facility" data-kind={facility.kind.name} data-supply={@supply.name}>
    <Sign kind={facility.kind} supply={@supply}/>
    <span class="where">
      <b>{facility.kind.title}</b>
      " "
      <span>{session.world.town.layout.sites[facility.site].name}</span>
    </span>
    <span class="state"><span>{words.state(@supply)}</span>" "<span>{@reading}</span></span>
  </div>
}
