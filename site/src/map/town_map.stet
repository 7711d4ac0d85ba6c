import ../atlas/point { map_height, map_width }
import ../state/game { game }
import ../state/pen { pen }
import ../state/rider { rider }
import ./bicycle { Bicycle }
import ./corners { Corners }
import ./landscape { Landscape }
import ./signs { Signs }
import ./streets { Streets }
import ./trail { Trail }

pub view TownMap(game: game, pen: pen, rider: rider) {
  var hovered: Int? = none

  (district, plan) = (game.district, game.plan)

  <div class="map">
    <svg viewBox="0 0 {map_width} {map_height}" role="img" aria-label="Map of {district.title}">
      <Landscape district={district}/>
      <Streets district={district} labels={game.labels}/>
      for i, trip in game.picked key i {
        <Trail
          plan={plan}
          route={game.notebook.trips[trip].route}
          purpose={if i == 0 { :added } else { :subtracted }}
        />
      }
      <Trail plan={plan} route={rider.route} purpose={:preview}/>
      if @hovered is some(corner) and pen.after_picking(corner) is some(route) {
        <Trail plan={plan} route={route} purpose={:preview}/>
      }
      <Trail plan={plan} route={pen.route} purpose={:draft}/>
    </svg>
    <Corners plan={plan} pen={pen} hovered={edit @hovered}/>
    <Signs game={game}/>
    <Bicycle plan={plan} rider={rider}/>
  </div>
}
