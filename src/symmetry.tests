import ./sketch { town_of }

fn symmetries_of(sketch: Str) -> List<Symmetry> {
  Symmetry.all.filter(symmetry => symmetry.check(town_of(sketch)))
}

test "each symmetry is told from the others, whatever the numbers are" {
  expect symmetries_of("#.. ..1") == [:half_turn]
  expect symmetries_of(".#.. ...2 0... ..#.") == [:half_turn, :quarter_turn]
  expect symmetries_of(".#. ... .1.") == [:half_turn, :mirror]
  expect symmetries_of("... .4. ...") == [:half_turn, :quarter_turn, :mirror]
  expect symmetries_of("#.# ... ...") == []
}

test "a town that isn't square has no quarter turn" {
  expect symmetries_of("... ...") == [:half_turn, :mirror]
}
