import ../rules/route { is_trip_to }
import ../rules/town { Town, depot }
import ../rules/verdict { Minutes }
import ../rules/wayfinding { can_finish, end_of, most_direct, steer }
import ./drafts
import ./saved { Posting }

// The route that the player is drawing, from the depot to `finish`. Each finish has its own draft,
// so a round trip that's half drawn survives a look at the delivery.
pub helper pen(posting: Posting, town: Town, finish: Int) {
  // The finish and the route from which a corner was last refused.
  var refusal: (Int, List<Int>)? = none

  live draft = drafts.get(posting)
  live kept: List<Int> = if @is_round_trip { @draft.trip } else { @draft.delivery }

  // A draft that's damaged, or from another map, may not be one that a rider can follow.
  pub live route: List<Int> = if can_finish(town, @kept, finish) { @kept } else { [] }

  pub live minutes = @draft.minutes
  pub live goal = finish
  pub live is_round_trip = finish == depot
  pub live end = end_of(town, @route)
  pub live is_complete = is_trip_to(town, @route, finish)
  pub live was_refused = @refusal == (finish, @route)

  pub fn set(streets: [Int]) {
    if @is_round_trip {
      drafts.change(posting, it => it.trip = streets)
    } else {
      drafts.change(posting, it => it.delivery = streets)
    }

    @refusal = none
  }

  pub fn set_minutes(typed: Minutes?) { drafts.change(posting, it => it.minutes = typed) }

  pub fn after_picking(corner: Int) -> List<Int>? { steer(town, @route, corner, finish) }

  pub fn pick(corner: Int) {
    if after_picking(corner) is some(streets) { set(streets) } else { @refusal = (finish, @route) }
  }

  pub fn undo() {
    if not @route.is_empty() { set(@route[..@route.size - 1]) }
  }

  pub fn complete() {
    if most_direct(town, @route, finish) is some(streets) { set(streets) }
  }
}
