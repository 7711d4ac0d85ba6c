import icons { Icon }
import ../atlas/district { Plan }
import ../atlas/lanes { lane_points, place_along }
import ../state/playback { playback }
import ./pin { Pin }

pub view Bicycle(plan: Plan, playback: playback) {
  live points = lane_points(plan, playback.route)

  if playback.is_playing {
    <div class="passing">
      <Pin plan={plan} at={place_along(@points, playback.fraction)}>
        <span class="bicycle"><Icon name={icons.bike}/></span>
      </Pin>
    </div>
  }
}
