// The corners are buttons, which draw a route as they're clicked or dragged across.
import icons { Icon }
import ../atlas/district { Plan }
import ../atlas/point { Point }
import ../rules/town { corner_letter, corner_name, depot }
import ../state/pen { pen }
import ./pin { Pin }

const drag_reach = 45.0

pub view Corners(plan: Plan, pen: pen, customer: Int, is_locked: Bool, edit hovered: Int?) {
  var dragged_over: Int? = none
  var has_dragged = false

  fn drag(event: PointerEvent) {
    last = @dragged_over else return
    scale = plan.size.x / event.width
    pointer = Point(event.x * scale, event.y * scale)
    corner = plan.corners.find_where(place => place.distance(pointer) < drag_reach) else return
    if corner == last { return }
    if not @has_dragged { pen.pick(last) }
    pen.pick(corner)
    (@dragged_over, @has_dragged, @hovered) = (corner, true, none)
  }

  fn click(corner: Int, event: PointerEvent) {
    // A drag ends with a click on the corner where it began. A key's click has no count.
    if not @has_dragged or event.click_count == 0 { pen.pick(corner) }
  }

  <div
    class="corners"
    on.pointermove={drag(event)}
    on.pointerup={@dragged_over = none}
    on.pointercancel={@dragged_over = none}
  >
    // A corner's empty `on.pointermove`, beside its `on.pointerdown`, makes it follow the pointer.
    // Only so does a drag reach the handlers above from between the corners, or from off the map.
    for corner, place in plan.corners key corner {
      <Pin plan={plan} at={place}>
        <button
          class="plain corner"
          class.depot={corner == depot}
          aria-label="Ride to {corner_name(corner)}"
          disabled={is_locked}
          aria-current={if corner == pen.end { "location" }}
          on.pointerdown={
            (@dragged_over, @has_dragged) = (if event.button == 0 { corner } else { none }, false)
          }
          on.pointermove={}
          on.pointerenter={if not event.touch { @hovered = corner }}
          on.pointerleave={@hovered = none}
          on.click={click(corner, event)}
        >
          if corner == depot { <Icon name={icons.warehouse}/> } else { {corner_letter(corner)} }
          if corner == customer { <span class="customer"><Icon name={icons.package}/></span> }
        </button>
      </Pin>
    }
  </div>
}
