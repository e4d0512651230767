// What it means for a site to be fed by exactly one path, and the proof that it always is. Also the
// proof that the wiring's islands are just what its closed lines join.
import ./wiring { Wiring, source }

// Whether these closed lines lead from the source to the site, without doubling back. This looks
// only at the switches, and not at the routes that the wiring keeps. A path that goes around a loop
// would count.
pub spec fn is_path(wiring: Wiring, lines: [Size], site: Size) -> Bool {
  line = lines.last() else return site == source
  earlier = lines[..lines.size - 1]
  line < wiring.ends.size
    and wiring.is_closed[line]
    and wiring.ends[line].has(site)
    and earlier.last() != line
    and is_path(wiring, earlier, wiring.ends[line].opposite(site))
}

// A lit site's route is a path to it, and no other lines are. A dark site has no path at all.
pub proof fn one_path_feeds_each_lit_site(wiring: Wiring, lines: [Size], site: Size) {
  require site < wiring.places.size
  claim is_path(wiring, lines, site) == (wiring.is_lit(site) and lines == wiring.places[site].route)

  if lines.last() is some(line) and line < wiring.ends.size {
    one_path_feeds_each_lit_site(wiring, lines[..lines.size - 1], wiring.ends[line].opposite(site))
  }
}

// Only the first line of a lit site's route touches the source, so one substation feeds it.
pub proof fn one_substation_feeds_each_lit_site(wiring: Wiring, site: Size) {
  require site < wiring.places.size and wiring.is_lit(site)
  claim every step, line in wiring.places[site].route {
    line < wiring.ends.size and wiring.ends[line].has(source) == (step == 0)
  }

  decreases wiring.places[site].route.size

  if wiring.places[site].route.last() is some(line) {
    one_substation_feeds_each_lit_site(wiring, wiring.ends[line].opposite(site))
  }
}

// Whether these closed lines lead from one site to another, lit or dark, by any way at all.
pub spec fn is_walk(wiring: Wiring, from: Size, lines: [Size], to: Size) -> Bool {
  line = lines.last() else return to == from
  line < wiring.ends.size
    and wiring.is_closed[line]
    and wiring.ends[line].has(to)
    and is_walk(wiring, from, lines[..lines.size - 1], wiring.ends[line].opposite(to))
}

// So a switch whose ends are joined, and which would make a loop, is always refused.
pub proof fn joined_sites_share_an_island(wiring: Wiring, from: Size, lines: [Size], to: Size) {
  require to < wiring.places.size and is_walk(wiring, from, lines, to)
  claim from < wiring.places.size and wiring.island(from) == wiring.island(to)

  if lines.last() is some(line) {
    earlier = lines[..lines.size - 1]
    joined_sites_share_an_island(wiring, from, earlier, wiring.ends[line].opposite(to))
  }
}

// Closed lines lead from an island's root to each of its sites. So any two of them are joined, and
// a switch that's refused for making a loop really would make one.
pub proof fn an_island_is_all_joined(wiring: Wiring, site: Size) {
  require site < wiring.places.size
  claim is_walk(wiring, wiring.island(site), wiring.places[site].route, site)
  decreases wiring.places[site].route.size

  if wiring.places[site].route.last() is some(line) {
    an_island_is_all_joined(wiring, wiring.ends[line].opposite(site))
  }
}
