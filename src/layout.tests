import ./sketch { town_of }

test "streets that touch only at a corner aren't connected" {
  expect are_streets_connected(town_of(each(".#. ...", ".")))
  expect not are_streets_connected(town_of(each(".# #.", ".1.", "#")))
}

test "a solid block is four buildings in a square" {
  expect has_solid_block(town_of("... .#1 .0#"))
  expect not has_solid_block(town_of("#.# ### #.#"))
}

test "a town stays symmetric and walkable as its buildings move" (seed: Int, symmetry: Symmetry) {
  var rng = random.new(seed)
  width = rng.between(5, 8)
  height = if symmetry is :quarter_turn { width } else { rng.between(5, 8) }
  var town = scatter(width, height, symmetry, edit rng)
  for _ in 0..5 {
    expect symmetry.check(town) and are_streets_connected(town) and not has_solid_block(town)
    expect not town.buildings().is_empty()
    site = rng.choice(town.streets()) else panic("there are streets")
    if move_building(town, symmetry, site, edit rng) is some(moved) { town = moved }
  }
}
