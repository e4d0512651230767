import ./layout { is_neighborhood }

test "every neighborhood has homes, and the town has thousands" {
  counts = Town.new(each(1, 2, 3)).home_counts()
  expect counts.sum(count => Int(count)) > 3000
  for site, count in counts {
    if is_neighborhood(site) { expect 30 <= count <= 200 } else { expect count == 0 }
  }
}

test "nothing stands in the river, on a street or on a switch" {
  town = Town.new(4)
  for building in town.buildings {
    expect town.layout.river.distance(building.at) > building.radius()
    expect town.layout.spans.all(span => (span.switch - building.at).length() > 10)
  }

  for street in town.streets[..500] {
    expect town.buildings.all(building => (street.to - building.at).length() > building.radius())
  }
}
