// The trips that the player has picked to compare, of the `trip_count` that are listed.
pub helper picks(trip_count: Size) {
  var chosen: List<Int> = []

  // Up to two, of which the second is subtracted from the first. A save that's erased may have
  // taken a chosen one away.
  pub live trips = @chosen.filter(trip => trip < trip_count)

  pub fn toggle(trip: Int) {
    if @chosen.has(trip) {
      @chosen.retain(other => other != trip)
    } else {
      @chosen = @chosen[..min(1, @chosen.size)] + [trip]
    }
  }

  pub fn clear() { @chosen = [] }
}
