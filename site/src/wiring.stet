// Which switches are closed, and so which sites are joined together. The sites that closed lines
// join make up an island. Every island is kept as a tree, in which each site knows its route from
// the root. The island whose root is the source has power.

// This site stands for the transmission network, beyond the town. Its lines lead to the
// substations, so tying two substations together is a loop like any other.
pub const source = 0

// The two sites that a line runs between.
pub data Ends { a: Size, b: Size }

pub fn Ends.has(self, site: Size) -> Bool { @a == site or @b == site }

pub fn Ends.opposite(self, site: Size) -> Size {
  if site == @a { @b } else { @a }
}

// `route` has the lines that lead from `root` to the site, in order.
pub data Place { root: Size, route: List<Size> }

pub spec fn is_just_below(lower: Place, upper: Place, line: Size) -> Bool {
  lower.root == upper.root and lower.route == upper.route + [line]
}

pub type Wiring {
  pub readonly ends: List<Ends>,
  pub readonly is_closed: List<Bool>,
  pub readonly places: List<Place>,
}
  claim @is_closed.size == @ends.size
  claim every ends in @ends { ends.a < @places.size and ends.b < @places.size }
  claim @places.size > source and @places[source].root == source
  claim every place in @places {
    place.root < @places.size and @places[place.root].root == place.root
  }
  claim every site, place in @places { place.route.is_empty() == (place.root == site) }
  // Every closed line is a branch of a tree, which leaves none to make a loop.
  claim every line, ends in @ends {
    if @is_closed[line] {
      is_just_below(@places[ends.a], @places[ends.b], line)
        or is_just_below(@places[ends.b], @places[ends.a], line)
    }
  }
  // A site's route is its neighbor's, and then the closed line between them.
  claim every site, place in @places {
    if place.route.last() is some(line) {
      line < @ends.size
        and @is_closed[line]
        and @ends[line].has(site)
        and is_just_below(place, @places[@ends[line].opposite(site)], line)
    }
  }

// Every switch begins open.
pub fn Wiring.new(site_count: Size, take ends: List<Ends>) -> Wiring {
  require site_count > source and ends.all(line => line.a < site_count and line.b < site_count)
  claim result.ends == ends and result.places.size == site_count
  claim every is_closed in result.is_closed { not is_closed }

  Wiring {
    is_closed: List.filled(ends.size, false),
    places: List.filled_by(site_count, site => Place { root: site, route: [] }),
    ends,
  }
}

// Two sites are on the same island if this is the same for both.
pub fn Wiring.island(self, site: Size) -> Size { @places[site].root }

pub fn Wiring.is_lit(self, site: Size) -> Bool { @island(site) == source }

pub fn Wiring.would_loop(self, line: Size) -> Bool {
  @island(@ends[line].a) == @island(@ends[line].b)
}

// The end of a closed line that's farther from its island's root.
pub fn Wiring.lower_end(self, line: Size) -> Size {
  Ends { a, b } = @ends[line]
  if @places[a].route.size > @places[b].route.size { a } else { b }
}

// The end that a switch would bring power to, if just one of its ends has any.
pub fn Wiring.dark_end(self, line: Size) -> Size {
  Ends { a, b } = @ends[line]
  if @is_lit(a) { b } else { a }
}

// Joins the islands at a line's two ends into one.
pub fn Wiring.close(edit self, line: Size) {
  require line < @ends.size and not @would_loop(line)
  spec first = old @island(@ends[line].a)
  spec second = old @island(@ends[line].b)
  claim @ends == old @ends and @places.size == old @places.size
  claim @is_closed == (old @is_closed).with_item_at(line, true)
  claim every site, place in old @places {
    is_joined = place.root == first or place.root == second
    @is_lit(site) == (place.root == source or (is_joined and (first == source or second == source)))
  }

  claim every site, place in old @places {
    if place.root == source { @places[site] == place }
  }

  ends = @ends[line]
  (upper, lower) = if @is_lit(ends.b) { (ends.b, ends.a) } else { (ends.a, ends.b) }
  @make_root(lower)
  above = @places[upper]
  @places = @places.map(place => if place.root == lower {
    Place { root: above.root, route: above.route + [line] + place.route }
  } else {
    place
  })

  @is_closed[line] = true
}

// Makes all that's below a closed line into an island of its own.
pub fn Wiring.open(edit self, line: Size) {
  require line < @ends.size and @is_closed[line]
  claim @ends == old @ends and @places.size == old @places.size
  claim @is_closed == (old @is_closed).with_item_at(line, false)
  claim not @is_lit(old @lower_end(line))
  claim every site, place in old @places {
    if @is_lit(site) { @places[site] == place }
  }

  // Just the sites that it fed go dark.
  claim every site, place in old @places {
    @is_lit(site) == (place.root == source and not place.route.has(line))
  }

  prove every site in 0..@places.size { is_laid_in_order(self, site) } by {
    routes_are_laid_in_order(self, site)
  }

  lower = @lower_end(line)
  depth = @places[lower].route.size
  @places = @places.map(place => if place.route.get(depth - 1) == line {
    Place { root: lower, route: place.route[depth..] }
  } else {
    place
  })

  @is_closed[line] = false
}

// Turns a dark island's tree so that it hangs from this site, as it has to before it's hung below
// another. The root moves toward the site by one line at a time.
fn Wiring.make_root(edit self, site: Size) {
  require site < @places.size and not @is_lit(site)
  claim @ends == old @ends and @is_closed == old @is_closed and @places.size == old @places.size
  claim every other, place in old @places {
    if place.root == old @island(site) { @island(other) == site } else { @places[other] == place }
  }

  claim terminates
  decreases @places[site].route.size

  line = @places[site].route.last() else return
  above = @ends[line].opposite(site)
  @make_root(above)
  @places = @places.map(place => if place.root != above {
    place
  } else if place.route.first() == line {
    Place { root: site, route: place.route[1..] }
  } else {
    Place { root: site, route: [line] + place.route }
  })
}

// Every line of the site's route is closed, is on its island, and is as far along the route as it
// is from the root.
pub spec fn is_laid_in_order(wiring: Wiring, site: Size) -> Bool {
  site < wiring.places.size and every step, line in wiring.places[site].route {
    line < wiring.ends.size
      and wiring.is_closed[line]
      and wiring.island(wiring.lower_end(line)) == wiring.island(site)
      and wiring.places[wiring.lower_end(line)].route.size == step + 1
  }
}

pub proof fn routes_are_laid_in_order(wiring: Wiring, site: Size) {
  require site < wiring.places.size
  claim is_laid_in_order(wiring, site)
  decreases wiring.places[site].route.size

  if wiring.places[site].route.last() is some(line) {
    routes_are_laid_in_order(wiring, wiring.ends[line].opposite(site))
  }
}
