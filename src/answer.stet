// What counts as an answer to a town.
import ./grid { Spot }
import ./town { Town }

// The lamps stand in streets, every street square is lit, no lamp lights another and every number
// is exact.
pub spec fn is_answer(town: Town, lamps: Set<Spot>) -> Bool {
  (every lamp in lamps { town.is_street(lamp) })
    and (every spot: Spot {
      if town.is_street(spot) { is_lit(town, lamps, spot) }
    })
    and (every a in lamps {
      every b in lamps { a == b or not town.sees(a, b) }
    })
    and (every spot: Spot {
      if town.number_at(spot) is some(number) { number == lamps_beside(lamps, spot) }
    })
}

pub spec fn has_answer(town: Town) -> Bool {
  any lamps: Set<Spot> { is_answer(town, lamps) }
}

pub spec fn is_lit(town: Town, lamps: Set<Spot>, street: Spot) -> Bool {
  any lamp in lamps { town.sees(street, lamp) }
}

pub spec fn lamps_beside(lamps: Set<Spot>, spot: Spot) -> Int {
  Int(lamps.has(Spot { ..spot, x: spot.x - 1 }))
    + Int(lamps.has(Spot { ..spot, x: spot.x + 1 }))
    + Int(lamps.has(Spot { ..spot, y: spot.y - 1 }))
    + Int(lamps.has(Spot { ..spot, y: spot.y + 1 }))
}

pub fn check_answer(town: Town, lamps: Set<Spot>) -> Bool {
  claim result == is_answer(town, lamps)

  lamps.all(lamp => is_lamp_alone(town, lamps, lamp))
    and town.streets().all(street => has_light(town, lamps, street))
    and town.buildings().all(building => is_number_exact(town, lamps, building))
}

fn is_lamp_alone(town: Town, lamps: Set<Spot>, lamp: Spot) -> Bool {
  claim result
    == (town.is_street(lamp)
      and every other in lamps { other == lamp or not town.sees(lamp, other) })

  town.is_street(lamp) and town.lit_by(lamp).all(spot => spot == lamp or not lamps.has(spot))
}

fn has_light(town: Town, lamps: Set<Spot>, street: Spot) -> Bool {
  claim result == is_lit(town, lamps, street)

  town.lit_by(street).any(spot => lamps.has(spot))
}

fn is_number_exact(town: Town, lamps: Set<Spot>, building: Spot) -> Bool {
  number = town.number_at(building) else return true
  number == count_beside(lamps, building)
}

pub fn count_beside(lamps: Set<Spot>, building: Spot) -> Int {
  claim result == lamps_beside(lamps, building)

  building.neighbors().count(spot => lamps.has(spot))
}
