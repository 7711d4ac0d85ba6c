import widgets/tooltips { Tooltips }
import ./atlas/district { District }
import ./map/town_map { TownMap }
import ./panels/route_bar { RouteBar }
import ./rules/town { depot }
import ./state/pen { pen }

view Page(district: District = :wicket) at "/" {
  <Desk key={district.name} district={district}/>
}

view Desk(district: District) {
  live drawing = pen(district.plan().town, depot)

  <div class="desk">
    <header><h1>"Only the Total Time"</h1></header>
    <main>
      <div class="map-room"><TownMap district={district} pen={@drawing}/></div>
      <RouteBar town={district.plan().town} pen={@drawing}/>
    </main>
    <Tooltips/>
  </div>
}
