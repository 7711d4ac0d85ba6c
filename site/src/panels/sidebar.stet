import ../state/game { game }
import ./briefing { Briefing }
import ./trips { Trips }

pub view Sidebar(game: game) {
  <aside>
    <dl class="tally">
      <div>
        <dt>"Trips"</dt><dd>"{game.notebook.trips.size}" <small>" / par {game.par}"</small></dd>
      </div>
      <div>
        <dt>"Jams labeled"</dt>
        <dd>"{game.jams_labeled}" <small>" / {game.district.jam_count}"</small></dd>
      </div>
    </dl>
    <div class="page">
      if game.notebook.trips.is_empty() {
        <Briefing jam_count={game.district.jam_count}/>
      } else {
        <Trips game={game}/>
      }
    </div>
  </aside>
}
