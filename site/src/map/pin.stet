import ../atlas/district { Plan }
import ../atlas/point { Point }

// Centers some HTML over a place on the map.
pub view Pin(plan: Plan, at: Point, children: view()) {
  <div
    style.position="absolute"
    style.display="flex"
    style.translate="-50% -50%"
    style.left="{100.0 * at.x / plan.size.x}%"
    style.top="{100.0 * at.y / plan.size.y}%"
  >
    children()
  </div>
}
