import ../rules/label { Label }
import ../rules/old_hand
import ../rules/pace { overdue_after }
import ../rules/progress { Ride }
import ../rules/puzzle { Delay }
import ../rules/round { quickest_round }
import ../rules/shift { deal, quickest, write_up }
import ./playback { playback }
import ./saved { Posting }
import ./screen

// One shift as it's being played. A move is saved at once, but what it found out isn't shown until
// the rider is back. For a round trip, every tab learns that from the save.
pub helper game(posting: Posting, playback: playback) {
  var picks: List<Int> = []

  // The round trip that this tab has out.
  var own_ride: Ride? = none

  pub live district = posting.district
  pub live day = posting.day
  pub live plan = if screen.is_upright { @district.plan().upright() } else { @district.plan() }
  pub live town = @district.plan().town

  live repertoire = old_hand.repertoire(@town)
  live shift = deal(@town, @district.jam_count, @repertoire, posting.seed())
  live progress = saved.progress(posting)

  pub live par = @progress.par(@shift.puzzle)
  pub live customer = @shift.customer
  pub live notebook = write_up(@shift.puzzle, @progress.routes, saved.subtracts)
  pub live outcome = if playback.is_playing { none } else { @progress.outcome }
  pub live had_hint = @progress.had_hint
  pub live has_round = @progress.has_round()
  pub live parcels = @progress.parcels(@shift.puzzle, posting.day)
  pub live is_over = @progress.is_over()
  pub live is_open = not playback.is_playing and not @is_over
  pub live can_send = @is_open and @progress.can_send()
  pub live can_call_back = @own_ride is some(ride) and @progress.out.has(ride)

  pub live labels = List.filled_by(@town.streets.size, street => {
    if @outcome is none or @notebook.delay(street) is not none {
      Label(@notebook.delay(street), @progress.penciled(street))
    } else {
      Label.revealed(@shift.puzzle.delays[street])
    }
  })

  live answers =
    @outcome?.promise.labels else @progress.handed_in else @labels.map(label => label.delay())

  pub live jams_labeled = @answers.count(delay => delay > 0)

  // A quickest way, once the shift has ended by a slower one.
  pub live missed_way: List<Int>? = if @outcome?.verdict.stamps.has(:quickest) != false {
    none
  } else if @has_round {
    quickest_round(@town, @shift.puzzle.delays, @parcels, @customer)
  } else {
    quickest(@town, @shift.puzzle.delays, @customer)
  }

  // Up to two trips to show on the map, of which the second is subtracted from the first.
  pub live picked = @picks.filter(trip => trip < @notebook.trips.size)

  // The trip counts when its rider is back, or as soon as this tab leaves the shift or the page.
  task see_rider_in {
    run while playback.is_playing

    on_exit(() => count_trip())
    await Window.wait_for(["pagehide"])
  }

  fn count_trip() {
    if @own_ride is some(ride) { saved.bring_in(posting, ride) }
    @own_ride = none
  }

  // A tab that's hidden, frozen or killed may never see its rider in.
  task fetch_overdue_rider {
    run while @progress.out.min_by(ride => ride.left_at) is some(ride)
    restart on @progress.out

    // The clock may have been put back since they left.
    await sleep(min(ride.left_at + overdue_after - Clock.now(), overdue_after))
    saved.bring_in(posting, ride)
  }

  pub fn toggle_trip(trip: Int) {
    if @picks.has(trip) {
      @picks.retain(other => other != trip)
    } else {
      @picks = @picks[..min(1, @picks.size)] + [trip]
    }
  }

  pub fn send(route: List<Int>) {
    if not @can_send { return }
    (streets, ride) = (@town, Ride { route, left_at: Clock.now() })
    saved.change(posting, it => it.send(streets, ride))
    (@picks, @own_ride) = ([], ride)
    playback.play(route, pace.round_trip_time(route.size))

    // With reduced motion, there's no ride to wait for.
    if not playback.is_playing { count_trip() }
  }

  // Returns the rider's route, or none if there's no one to call back.
  pub fn call_back() -> List<Int>? {
    if not @can_call_back { return none }
    ride = try @own_ride
    if not saved.change(posting, it => it.call_back(ride)) { return none }
    @own_ride = none
    playback.stop()
    ride.route
  }

  pub fn pencil(street: Int, delay: Delay?) {
    saved.change(posting, it => it.pencil(street, delay))
  }

  // The old hand always subtracts, even if the player's notebook doesn't.
  pub fn suggestion() -> List<Int>? {
    old_hand.suggest(
      write_up(@shift.puzzle, @progress.routes, true),
      @district.jam_count,
      @repertoire,
    )
  }

  pub fn take_hint() { saved.change(posting, it => it.take_hint()) }

  pub fn take_round() {
    if not @is_open { return }
    (puzzle, subtracts) = (@shift.puzzle, saved.subtracts)
    saved.change(posting, it => it.take_round(puzzle, subtracts))
    @picks = []
  }

  pub fn promise_delivery(route: List<Int>, minutes: Int) {
    if not @is_open { return }
    (dealt, subtracts) = (@shift, saved.subtracts)
    saved.change(posting, it => it.promise_delivery(dealt, subtracts, route, minutes))
    @picks = []
    playback.play(route, pace.delivery_time(route.size))
  }

  pub fn promise_round(route: List<Int>, promised: List<Int>, minutes: Int) {
    if not @is_open { return }
    (dealt, today) = (@shift, @day)
    saved.change(posting, it => it.promise_round(dealt, today, route, promised, minutes))
    @picks = []
    playback.play(route, pace.delivery_time(route.size))
  }
}
