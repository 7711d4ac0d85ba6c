import widgets/tooltips { Tooltips }
import ./atlas/district { District }
import ./map/town_map { TownMap }
import ./panels/route_bar { RouteBar }
import ./panels/sidebar { Section, Sidebar }
import ./rules/town { depot }
import ./state/game { game }
import ./state/pen { pen }
import ./state/rider
import ./state/saved { Day, Posting }

view Page(district: District = :wicket, day: Day = 1) at "/" {
  posting = Posting { district, day }

  <Desk key={posting.key()} posting={posting}/>
}

view Desk(posting: Posting) {
  var section = if saved.progress(posting).is_over() { Section.delivery } else { Section.trips }

  live courier = rider.rider()
  live shift = game(posting, @courier)
  live drawing = pen(@shift.town, if @section == :delivery { @shift.customer } else { depot })

  fn send() {
    if not (@drawing.is_round_trip and @drawing.is_complete and @shift.can_send) { return }
    @shift.send(@drawing.route)
    @drawing.set([])
  }

  <div class="desk">
    <header><h1>"Only the Total Time"</h1></header>
    <main>
      <div class="map-room">
        <TownMap game={@shift} pen={@drawing} rider={@courier}/>
      </div>
      <RouteBar game={@shift} pen={@drawing} rider={@courier} on.send={send()}/>
    </main>
    <Sidebar game={@shift} pen={@drawing} section={edit @section}/>
    <Tooltips/>
  </div>
}
