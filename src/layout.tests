import ./sketch { town_of }

test "streets that touch only at a corner aren't connected" {
  expect are_streets_connected(town_of(each(".#. ...", ".")))
  expect not are_streets_connected(town_of(each(".# #.", ".1.", "#")))
}

test "a solid block is four buildings in a square" {
  expect has_solid_block(town_of("... .#1 .0#"))
  expect not has_solid_block(town_of("#.# ### #.#"))
}

test "a town stays symmetric and walkable as its buildings move" (seed: Int, symmetry: Symmetry) {
  var rng = random.new(seed)
  width = rng.between(5, 8)
  height = if symmetry is :quarter_turn { width } else { rng.between(5, 8) }
  var town = scatter(width, height, symmetry, edit rng)
  for _ in 0..5 {
    expect symmetry.check(town) and are_streets_connected(town) and not has_solid_block(town)
    expect not town.buildings().is_empty()
    site = rng.choice(town.streets()) else panic("there are streets")
    if move_building(town, symmetry, site, edit rng) is some(moved) { town = moved }
  }
}

type TestSide = Int where 5 <= it <= 14

test "scattering stops as soon as 22% of the squares are buildings" (
  seed: Int,
  symmetry: Symmetry,
  width: TestSide,
  rows: TestSide,
) {
  var rng = random.new(seed)
  height = if symmetry is :quarter_turn { width } else { rows }
  town = scatter(width, height, symmetry, edit rng)
  count = town.buildings().size
  built_together = if symmetry is :half_turn { 2 } else { 4 }
  expect (count - built_together) * 100 < 22 * width * height
  expect count * 100 >= 22 * width * height or is_full(town, symmetry)
}

fn is_full(town: Town, symmetry: Symmetry) -> Bool {
  town.streets().all(site => with_building(town, symmetry, site) is none)
}

test "scattering stops short if any more buildings would spoil the town" {
  var rng = random.new(12)
  town = scatter(5, 5, :quarter_turn, edit rng)
  expect town == town_of("..... .#.#. ..#.. .#.#. .....") and is_full(town, :quarter_turn)
}
