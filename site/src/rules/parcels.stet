// Which streets have a parcel to drop on the full round.
import ./town { Town }

pub const parcel_count = 3

// The two worst jams and one clear street, in the order of their names.
pub fn choose_parcels(town: Town, delays: [Int], day: Int) -> List<Int> {
  require delays.size == town.streets.size and day >= 1

  by_name = List.filled_by(delays.size, id => id).sorted_by(id => town.streets[id].name[..])

  // The sort is stable, so jams that tie stay in the order of their names.
  jams = by_name.filter(id => delays[id] > 0).sorted_by(id => -delays[id])
  clear = by_name.filter(id => delays[id] == 0)
  chosen = [jams[0], jams[1], clear[(day - 1) % clear.size]]
  chosen.sorted_by(id => town.streets[id].name[..])
}
