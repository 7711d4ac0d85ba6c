// The quickest way to ride the full round, which drops each parcel and ends at the customer.
import ./finishing { cheapest_way, is_legal_with_parcels }
import ./town { Town }

// Whether some legal round takes these minutes, and none takes fewer.
pub spec fn is_least_round_time(
  town: Town,
  delays: [Int],
  parcels: [Int],
  customer: Int,
  minutes: Int,
) -> Bool {
  require delays.size == town.streets.size

  is_possible = any way: List<Int> {
    is_legal_with_parcels(town, way, parcels, customer)
      and way.sum(id => town.streets[id].minutes + delays[id]) == minutes
  }

  is_possible and every way: List<Int> {
    if is_legal_with_parcels(town, way, parcels, customer) {
      way.sum(id => town.streets[id].minutes + delays[id]) >= minutes
    }
  }
}

pub fn quickest_round(town: Town, delays: [Int], parcels: [Int], customer: Int) -> List<Int> {
  require delays.size == town.streets.size and delays.all(delay => delay >= 0)
  claim is_legal_with_parcels(town, result, parcels, customer)
  claim is_least_round_time(
    town,
    delays,
    parcels,
    customer,
    result.sum(id => town.streets[id].minutes + delays[id]),
  )

  costs = List.filled_by(delays.size, street => town.streets[street].minutes + delays[street])
  cheapest_way(town, [], parcels, customer, costs) else panic("every day has a legal round")
}
