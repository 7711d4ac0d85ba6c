import ../rules/label { Label }
import ../rules/old_hand
import ../rules/puzzle { Delay }
import ../rules/shift { deal, write_up }
import ./rider { rider }
import ./saved { Posting }

// One shift as it's being played. A move is saved at once, but what it found out isn't shown until
// the rider is back.
pub helper game(posting: Posting, rider: rider) {
  var picks: List<Int> = []

  pub live district = posting.district
  pub live plan = @district.plan()
  pub live town = @plan.town

  live repertoire = old_hand.repertoire(@town)
  live shift = deal(@town, @district.jam_count, @repertoire, posting.seed())
  live progress = saved.progress(posting)

  live returned = if rider.is_out {
    @progress.routes[..max(0, @progress.routes.size - 1)]
  } else {
    @progress.routes
  }

  pub live notebook = write_up(@shift.puzzle, @returned, saved.subtracts)

  pub live labels =
    List.filled_by(@town.streets.size, id => Label(@notebook.delay(id), @progress.penciled(id)))

  pub live jams_labeled = @labels.count(label => label.is_jam())
  pub live par = @shift.puzzle.par()
  pub live can_send = @progress.can_send() and not rider.is_out

  // Up to two trips to show on the map, of which the second is subtracted from the first.
  pub live picked = @picks.filter(trip => trip < @notebook.trips.size)

  pub fn toggle_trip(trip: Int) {
    if @picks.has(trip) {
      @picks.retain(other => other != trip)
    } else {
      @picks = @picks[..min(1, @picks.size)] + [trip]
    }
  }

  pub fn send(route: List<Int>) {
    if not @can_send { return }
    streets = @town
    saved.change(posting, it => it.send(streets, route))
    @picks = []
    rider.ride(route)
  }

  pub fn pencil(street: Int, delay: Delay?) {
    saved.change(posting, it => it.pencil(street, delay))
  }
}
