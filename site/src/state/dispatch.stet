// The life of a rider on a round trip. `send` saves their Ride in `Progress.out`, and they're "out"
// for as long as it's there. No tab shows their total meanwhile. It ends in one of four ways:
//
// - This tab calls them back, and there's no trip. That's `call_back`.
// - This tab's playback ends, or it leaves the shift or the page. That's `follow_playback`.
// - They're overdue, and any tab on the shift brings them in. That's `fetch_overdue_rider`.
// - Another tab hands in the labels, which counts their trip. That's `Progress.hand_in`.
import ../rules/pace { overdue_after, round_trip_time }
import ../rules/progress { Ride }
import ../rules/town { Town }
import ./playback { playback }
import ./saved { Posting }

pub helper dispatch(posting: Posting, playback: playback) {
  // The ride that this tab sent, and is playing. Another tab may have brought it in since.
  var sent_here: Ride? = none

  live out = saved.progress(posting).out

  pub live can_call_back = @sent_here is some(ride) and @out.has(ride)

  pub fn send(town: Town, route: List<Int>) {
    ride = Ride { route, left_at: Clock.now() }
    saved.change(posting, it => it.send(town, ride))
    @sent_here = ride
    playback.play(route, round_trip_time(route.size))

    // With reduced motion, there's no playback to wait for.
    if not playback.is_playing { bring_in() }
  }

  // Returns the rider's route, or none if there's no one to call back.
  pub fn call_back() -> List<Int>? {
    if not @can_call_back { return none }
    ride = try @sent_here
    if not saved.change(posting, it => it.call_back(ride)) { return none }
    @sent_here = none
    playback.stop()
    ride.route
  }

  // This exits when the playback ends or the desk goes, and a closing page has to be waited for.
  task follow_playback {
    run while playback.is_playing

    on_exit(() => bring_in())
    await Window.wait_for(["pagehide"])
  }

  fn bring_in() {
    if @sent_here is some(ride) { saved.bring_in(posting, ride) }
    @sent_here = none
  }

  // A tab that's hidden, frozen or killed may never finish its playback.
  task fetch_overdue_rider {
    run while @out.min_by(ride => ride.left_at) is some(ride)
    restart on @out

    // The clock may have been put back since they left.
    await sleep(min(ride.left_at + overdue_after - Clock.now(), overdue_after))
    saved.bring_in(posting, ride)
  }
}
