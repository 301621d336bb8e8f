test "each landmark has a building of its own" (seed: u64) {
  town = Town(seed)
  expect Set.of(town.sites.map(site => site.square)).size == Landmark.all.size
  expect town.sites.all(site => not town.streets.has(site.square))
}

test "different seeds give different streets" {
  layouts = List.filled_by(200, seed => {
    town = Town(u64(seed))
    grid.all_squares().filter(square => town.streets.has(square))
  })

  expect Set.of(layouts).size == 200
}
