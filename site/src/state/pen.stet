import ../rules/finishing { can_be_finished, is_finished }
import ../rules/parcels { order_stops }
import ../rules/route_kind { RouteKind }
import ../rules/steering { steer }
import ../rules/town { Town }
import ../rules/verdict { Minutes }
import ../rules/wayfinding { end_of, most_direct }
import ./drafts
import ./saved { Posting }

// The route that the player is drawing. There are `parcels` only for the full round.
pub helper pen(
  posting: Posting,
  town: Town,
  route_kind: RouteKind,
  customer: Int,
  parcels: List<Int>,
) {
  // The finish and the route from which a corner was last refused.
  var refusal: (Int, List<Int>)? = none

  // The route of a rider who was called back, until something else is drawn.
  var called_back: List<Int>? = none

  pub live kind = route_kind
  live finish = @kind.finish(customer)
  live draft = drafts.get(posting)
  live kept: List<Int> = @draft.route(@kind)

  // A draft that's damaged, or from another map, may not be one that a rider can follow.
  live is_sound = can_be_finished(town, @kept, parcels, @finish)

  pub live route: List<Int> = if @is_sound { @kept } else { [] }

  pub live minutes = @draft.minutes

  pub live stop_minutes: List<Minutes?> =
    List.filled_by(parcels.size + 1, stop => try @draft.stop_minutes.get(stop))

  pub live stop_order = order_stops(@route, parcels)

  pub live parcels_left = finishing.parcels_left(@route, parcels)
  pub live end = end_of(town, @route)
  pub live is_complete = is_finished(town, @route, parcels, @finish)
  pub live can_complete = @end != @finish and @parcels_left.is_empty()
  pub live was_refused = @refusal == (@finish, @route)
  pub live was_called_back = @kind == :round_trip and @called_back == @route

  pub fn set(streets: [Int]) {
    drafts.set_route(posting, @kind, streets)
    (@refusal, @called_back) = (none, none)
  }

  // Draws the round trip of a rider who was called back.
  pub fn put_back(streets: [Int]) {
    drafts.set_route(posting, :round_trip, streets)
    (@refusal, @called_back) = (none, streets)
  }

  pub fn set_minutes(typed: Minutes?) { drafts.change(posting, it => it.minutes = typed) }

  pub fn set_stop_minutes(stop: Int, typed: Minutes?) {
    drafts.change(posting, it => it.stop_minutes[stop] = typed)
  }

  pub fn after_picking(corner: Int) -> List<Int>? { steer(town, @route, corner, parcels, @finish) }

  pub fn pick(corner: Int) {
    if after_picking(corner) is some(streets) { set(streets) } else { @refusal = (@finish, @route) }
  }

  pub fn undo() {
    if not @route.is_empty() { set(@route[..@route.size - 1]) }
  }

  pub fn complete() {
    if @can_complete and most_direct(town, @route, @finish) is some(streets) { set(streets) }
  }
}
