import widgets/tabs
import ../state/game { game }
import ./briefing { Briefing }
import ./ledger { Ledger }
import ./trips { Trips }

pub table Section | title: Str {
  trips           | "Trips"
  notebook        | "Notebook"
}

pub view Sidebar(game: game, edit section: Section) {
  <aside>
    <Tally game={game}/>
    <tabs.Tabs
      id="sections"
      class="sections"
      aria-label="Desk"
      items={Section.all}
      selected={@section}
      on.select={@section = value}
    >
      view label(tab) { {tab.title} }
    </tabs.Tabs>
    <tabs.Panel id="sections" class="page" key={@section.name}>
      match @section {
        :trips if game.notebook.trips.is_empty() => <Briefing jam_count={game.district.jam_count}/>
        :trips => <Trips game={game}/>
        :notebook => <Ledger game={game}/>
      }
    </tabs.Panel>
  </aside>
}

view Tally(game: game) {
  <dl class="tally">
    <div>
      <dt>"Trips sent"</dt>
      <dd>"{game.notebook.trips.size}" <small>" / par {game.par}"</small></dd>
    </div>
    <div>
      <dt>"Jams labeled"</dt>
      <dd>"{game.jams_labeled}" <small>" / {game.district.jam_count}"</small></dd>
    </div>
  </dl>
}
