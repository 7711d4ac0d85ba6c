import ../rules/label { Label }
import ../rules/old_hand
import ../rules/pace { delivery_time }
import ../rules/puzzle { Delay }
import ../rules/round { quickest_round }
import ../rules/shift { deal, quickest, write_up }
import ./picks { picks }
import ./playback { playback }
import ./saved { Posting }
import ./screen

// One shift as it's being played: its deal, what the player knows of it, and their moves, apart
// from sending riders. An ending is saved at once, but isn't shown until it has been played back.
pub helper game(posting: Posting, playback: playback) {
  pub live district = posting.district
  pub live day = posting.day
  pub live plan = if screen.is_upright { @district.plan().upright() } else { @district.plan() }
  pub live town = @district.plan().town

  live repertoire = old_hand.repertoire(@town)
  live shift = deal(@town, @district.jam_count, @repertoire, posting.seed())
  live progress = saved.progress(posting)

  pub live par = @progress.par(@shift.puzzle)
  pub live customer = @shift.customer
  pub live notebook = write_up(@shift.puzzle, @progress.routes, saved.subtracts)
  pub live outcome = if playback.is_playing { none } else { @progress.outcome }
  pub live had_hint = @progress.had_hint
  pub live has_round = @progress.has_round()
  pub live parcels = @progress.parcels(@shift.puzzle, posting.day)
  pub live is_over = @progress.is_over()
  pub live is_open = not playback.is_playing and not @is_over
  pub live can_send = @is_open and @progress.can_send()

  pub live labels = List.filled_by(@town.streets.size, street => {
    if @outcome is none or @notebook.delay(street) is not none {
      Label(@notebook.delay(street), @progress.penciled(street))
    } else {
      Label.revealed(@shift.puzzle.delays[street])
    }
  })

  live answers =
    @outcome?.promise.labels else @progress.handed_in else @labels.map(label => label.delay())

  pub live jams_labeled = @answers.count(delay => delay > 0)

  live missed_quickest = @outcome is some(outcome) and not outcome.verdict.stamps.has(:quickest)

  // A quickest way, once the shift has ended by a slower one.
  pub live missed_way: List<Int>? = if not @missed_quickest {
    none
  } else if @has_round {
    quickest_round(@town, @shift.puzzle.delays, @parcels, @customer)
  } else {
    quickest(@town, @shift.puzzle.delays, @customer)
  }

  pub live picked = picks(@notebook.trips.size)

  pub fn pencil(street: Int, delay: Delay?) {
    saved.change(posting, it => it.pencil(street, delay))
  }

  // The old hand always subtracts, even if the player's notebook doesn't.
  pub fn suggestion() -> List<Int>? {
    old_hand.suggest(
      write_up(@shift.puzzle, @progress.routes, true),
      @district.jam_count,
      @repertoire,
    )
  }

  pub fn take_hint() { saved.change(posting, it => it.take_hint()) }

  // Each of these three copies what it needs to locals, since the closure that `saved.change` takes
  // may run twice, and so isn't allowed to read a live value.
  pub fn take_round() {
    if not @is_open { return }
    (puzzle, subtracts) = (@shift.puzzle, saved.subtracts)
    saved.change(posting, it => it.take_round(puzzle, subtracts))
    @picked.clear()
  }

  pub fn promise_delivery(route: List<Int>, minutes: Int) {
    if not @is_open { return }
    (dealt, subtracts) = (@shift, saved.subtracts)
    saved.change(posting, it => it.promise_delivery(dealt, subtracts, route, minutes))
    @picked.clear()
    playback.play(route, delivery_time(route.size))
  }

  pub fn promise_round(route: List<Int>, promised: List<Int>, minutes: Int) {
    if not @is_open { return }
    (dealt, today) = (@shift, @day)
    saved.change(posting, it => it.promise_round(dealt, today, route, promised, minutes))
    @picked.clear()
    playback.play(route, delivery_time(route.size))
  }
}
