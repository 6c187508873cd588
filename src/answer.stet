// What counts as an answer to a town.
import ./grid { Spot }
import ./town { Town }

// Returns true if the lamps stand in streets, every street square is lit, no lamp lights another
// and every number is exact.
pub fn check_answer(town: Town, lamps: Set<Spot>) -> Bool {
  lamps.all(lamp => is_lamp_alone(town, lamps, lamp))
    and town.streets().all(street => town.lit_by(street).any(spot => lamps.has(spot)))
    and town.buildings().all(building => is_number_exact(town, lamps, building))
}

fn is_lamp_alone(town: Town, lamps: Set<Spot>, lamp: Spot) -> Bool {
  town.is_street(lamp) and town.lit_by(lamp).all(spot => spot == lamp or not lamps.has(spot))
}

fn is_number_exact(town: Town, lamps: Set<Spot>, building: Spot) -> Bool {
  number = town.number_at(building) else return true
  number == count_beside(lamps, building)
}

pub fn count_beside(lamps: Set<Spot>, building: Spot) -> Int {
  building.neighbors().count(spot => lamps.has(spot))
}
