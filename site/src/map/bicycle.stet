import icons { Icon }
import ../atlas/district { Plan }
import ../atlas/lanes { lane_points, place_along }
import ../state/rider { rider }
import ./pin { Pin }

pub view Bicycle(plan: Plan, rider: rider) {
  live points = lane_points(plan, rider.route)

  if rider.is_out {
    <div class="passing">
      <Pin plan={plan} at={place_along(@points, rider.fraction)}>
        <span class="bicycle"><Icon name={icons.bike}/></span>
      </Pin>
    </div>
  }
}
