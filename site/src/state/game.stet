import ../rules/label { Label }
import ../rules/old_hand
import ../rules/puzzle { Delay }
import ../rules/round { quickest_round }
import ../rules/shift { deal, quickest, write_up }
import ../rules/verdict { Promise }
import ./rider { rider }
import ./saved { Posting }
import ./screen

const ms_to_call_back = 3000.0

// One shift as it's being played. A move is saved at once, but what it found out isn't shown until
// the rider is back.
pub helper game(posting: Posting, rider: rider) {
  var picks: List<Int> = []

  pub live district = posting.district
  pub live day = posting.day
  pub live plan = if screen.is_upright { @district.plan().upright() } else { @district.plan() }
  pub live town = @district.plan().town

  live repertoire = old_hand.repertoire(@town)
  live shift = deal(@town, @district.jam_count, @repertoire, posting.seed())
  live progress = saved.progress(posting)

  live is_trip_out = rider.is_out and not @progress.is_over()

  live returned = if @is_trip_out {
    @progress.routes_without(rider.route)
  } else {
    @progress.routes
  }

  pub live par = @progress.par(@shift.puzzle)
  pub live customer = @shift.customer
  pub live notebook = write_up(@shift.puzzle, @returned, saved.subtracts)
  pub live outcome = if rider.is_out { none } else { @progress.outcome }
  pub live had_hint = @progress.had_hint
  pub live has_round = @progress.has_round()
  pub live parcels = @progress.parcels(@shift.puzzle, posting.day)
  pub live is_over = @progress.is_over()
  pub live is_open = not rider.is_out and not @is_over
  pub live can_send = @is_open and @progress.can_send()
  pub live can_call_back = @is_trip_out and @progress.can_call_back(rider.route)

  pub live labels = List.filled_by(@town.streets.size, street => {
    if @outcome is none or @notebook.delay(street) is not none {
      Label(@notebook.delay(street), @progress.penciled(street))
    } else {
      Label.revealed(@shift.puzzle.delays[street])
    }
  })

  live answers =
    @outcome?.promise.labels else @progress.handed_in else @labels.map(label => label.delay())

  pub live jams_labeled = @answers.count(delay => delay > 0)

  // A quickest way, once the shift has ended by a slower one.
  pub live missed_way: List<Int>? = if @outcome?.verdict.stamps.has(:quickest) != false {
    none
  } else if @has_round {
    quickest_round(@town, @shift.puzzle.delays, @parcels, @customer)
  } else {
    quickest(@town, @shift.puzzle.delays, @customer)
  }

  // Up to two trips to show on the map, of which the second is subtracted from the first.
  pub live picked = @picks.filter(trip => trip < @notebook.trips.size)

  pub fn toggle_trip(trip: Int) {
    if @picks.has(trip) {
      @picks.retain(other => other != trip)
    } else {
      @picks = @picks[..min(1, @picks.size)] + [trip]
    }
  }

  pub fn send(route: List<Int>) {
    if not @can_send { return }
    streets = @town
    saved.change(posting, it => it.send(streets, route))
    @picks = []
    rider.ride(route, min_ms: ms_to_call_back)
  }

  // Returns the rider's route, or none if there's no one to call back.
  pub fn call_back() -> List<Int>? {
    if not @can_call_back { return none }
    route = rider.route
    if not saved.change(posting, it => it.call_back(route)) { return none }
    rider.stop()
    route
  }

  pub fn pencil(street: Int, delay: Delay?) {
    saved.change(posting, it => it.pencil(street, delay))
  }

  // The old hand always subtracts, even if the player's notebook doesn't.
  pub fn suggestion() -> List<Int>? {
    old_hand.suggest(write_up(@shift.puzzle, @returned, true), @district.jam_count, @repertoire)
  }

  pub fn take_hint() { saved.change(posting, it => it.take_hint()) }

  pub fn take_round() {
    if not @is_open { return }
    (puzzle, subtracts) = (@shift.puzzle, saved.subtracts)
    saved.change(posting, it => it.take_round(puzzle, subtracts))
    @picks = []
  }

  pub fn promise(route: List<Int>, minutes: Int) {
    if not @is_open { return }
    (dealt, given) = (@shift, Promise { route, minutes, labels: @answers })
    saved.change(posting, it => it.promise(dealt, given))
    @picks = []
    rider.ride(route)
  }

  pub fn promise_round(route: List<Int>, promised: List<Int>, minutes: Int) {
    if not @is_open { return }
    (dealt, today) = (@shift, @day)
    saved.change(posting, it => it.promise_round(dealt, today, route, promised, minutes))
    @picks = []
    rider.ride(route)
  }
}
