import ./sketch { lamps_of, town_of }

test "light runs along a row and a column until a building or the edge stops it" {
  lit = town_of("..... ..1.. .#... ..... .....").lit_by(Spot { x: 2, y: 2 })
  expect Set.of(lit) == lamps_of("..... ..... ..*** ..*.. ..*..")
  expect lit.size == 5
}

test "a lamp that's walled in lights only its own square" {
  expect town_of(".# #.").lit_by(Spot { x: 0, y: 0 }) == [Spot { x: 0, y: 0 }]
}

test "only streets that share a side with a building are beside it" {
  expect Set.of(town_of("... .2#").streets_beside(Spot { x: 1, y: 1 })) == lamps_of(".*. *..")
}
