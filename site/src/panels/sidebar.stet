import widgets/tabs
import ../state/game { game }
import ../state/pen { pen }
import ./briefing { Briefing }
import ./delivery { Delivery }
import ./docket { Docket }
import ./ledger { Ledger }
import ./round { Round }
import ./trips { Trips }

pub table Section | title: Str {
  trips           | "Trips"
  notebook        | "Notebook"
  delivery        | "Delivery"
}

pub view Sidebar(game: game, pen: pen, edit section: Section) {
  <aside>
    <Tally game={game}/>
    <tabs.Tabs
      id="sections"
      class="sections"
      aria-label="Desk"
      items={Section.all}
      selected={@section}
      on.select={@section = value}
    >
      view label(tab) { {tab.title} }
    </tabs.Tabs>
    <tabs.Panel id="sections" class="page" key={@section.name}>
      if @section == :trips and not game.is_over {
        <Nudge game={game} on.follow={@section = :delivery}/>
      }
      match @section {
        :trips if game.notebook.trips.is_empty() => <Briefing jam_count={game.district.jam_count}/>
        :trips => <Trips game={game}/>
        :notebook => <Ledger game={game}/>
        :delivery if game.outcome is some(outcome) => <Docket game={game} outcome={outcome}/>
        :delivery if game.has_round => <Round game={game} pen={pen}/>
        :delivery => <Delivery game={game} pen={pen}/>
      }
    </tabs.Panel>
  </aside>
}

view Nudge(game: game, on.follow) {
  if game.has_round {
    <button class="nudge" on.click={on.follow()}>"Back to the full round"</button>
  } else if game.jams_labeled == game.district.jam_count {
    <button class="nudge" on.click={on.follow()}>
      "That's {game.jams_labeled} jams. Make the delivery"
    </button>
  }
}

view Tally(game: game) {
  <dl class="tally">
    <div>
      <dt>"Trips sent"</dt>
      <dd>"{game.notebook.trips.size}" <small>" / par {game.par}"</small></dd>
    </div>
    <div>
      <dt>"Jams labeled"</dt>
      <dd>"{game.jams_labeled}" <small>" / {game.district.jam_count}"</small></dd>
    </div>
  </dl>
}
