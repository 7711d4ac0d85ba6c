import ../rules/route { is_trip_to }
import ../rules/town { Town, depot }
import ../rules/wayfinding { end_of, most_direct, steer }

// The route that the player is drawing, from the depot to `finish`. Each finish has its own draft,
// so a round trip that's half drawn survives a look at the delivery.
pub helper pen(town: Town, finish: Int) {
  var drafts = Map<Int, List<Int>>()

  pub var was_refused = false

  pub live goal = finish
  pub live is_round_trip = finish == depot
  pub live route: List<Int> = @drafts.get(finish) else []
  pub live end = end_of(town, @route)
  pub live is_complete = is_trip_to(town, @route, finish)

  pub fn set(streets: [Int]) {
    @drafts[finish] = streets
    @was_refused = false
  }

  pub fn after_picking(corner: Int) -> List<Int>? { steer(town, @route, corner, finish) }

  pub fn pick(corner: Int) {
    if after_picking(corner) is some(streets) { set(streets) } else { @was_refused = true }
  }

  pub fn undo() {
    if not @route.is_empty() { set(@route[..@route.size - 1]) }
  }

  pub fn complete() {
    if most_direct(town, @route, finish) is some(streets) { set(streets) }
  }
}
