import ../rules/route { is_trip_to }
import ../state/game { game }
import ../state/pen { pen }
import ../state/playback { playback }
import ./bicycle { Bicycle }
import ./corners { Corners }
import ./landscape { Landscape }
import ./parcels { Parcels }
import ./signs { Signs }
import ./streets { Streets }
import ./trail { Trail }

pub view TownMap(game: game, pen: pen, playback: playback) {
  var hovered: Int? = none

  <div class="map" role="group" aria-label="Map of {game.district.title}">
    <svg class="ground" viewBox="0 0 {game.plan.size.svg()}" aria-hidden="true">
      <Landscape plan={game.plan}/>
    </svg>
    <svg class="traffic" viewBox="0 0 {game.plan.size.svg()}" aria-hidden="true">
      <Streets plan={game.plan} labels={game.labels} parcels={game.parcels}/>
      <Trail plan={game.plan} route={playback.route} purpose={:preview}/>
      <Trails game={game} pen={pen} hovered={@hovered}/>
    </svg>
    <Parcels plan={game.plan} streets={game.parcels} customer={game.customer}/>
    <Signs game={game}/>
    <Corners
      plan={game.plan}
      pen={pen}
      customer={game.customer}
      is_locked={game.is_over}
      hovered={edit @hovered}
    />
    <Bicycle plan={game.plan} playback={playback}/>
  </div>
}

view Trails(game: game, pen: pen, hovered: Int?) {
  if game.missed_way is some(way) {
    <Trail plan={game.plan} route={way} purpose={:quickest}/>
  }
  for i, trip in game.picked.trips key i {
    route = game.notebook.trips[trip].route
    <Trail plan={game.plan} route={route} purpose={if i == 0 { :added } else { :subtracted }}/>
  }
  if game.outcome is some(outcome) {
    // A save that's damaged, or from another map, may have a route that can't be drawn.
    if is_trip_to(game.town, outcome.promise.route, game.customer) {
      <Trail plan={game.plan} route={outcome.promise.route} purpose={:draft}/>
    }
  } else {
    if hovered is some(corner) and pen.after_picking(corner) is some(route) {
      <Trail plan={game.plan} route={route} purpose={:preview}/>
    }
    <Trail plan={game.plan} route={pen.route} purpose={:draft}/>
  }
}
