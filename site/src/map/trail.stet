import ../atlas/district { Plan }
import ../atlas/lanes { lane_points }

pub type Purpose = draft | preview | added | subtracted | quickest

pub view Trail(plan: Plan, route: [Int], purpose: Purpose) {
  if route.is_empty() { return }

  line = "M{lane_points(plan, route).map(point => point.svg()).join("L")}"

  <g class="trail {purpose.name}">
    <path class="line" d={line}/>
    <path class="dots" d={line}/>
  </g>
}
