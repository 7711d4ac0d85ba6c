// The full round, once it's taken.
import ../map/signs { Sign }
import ../rules/town { corner_name }
import ../state/game { game }
import ../state/pen { pen }
import ../wording

pub view Round(game: game, pen: pen) {
  <hgroup id="round" tabindex="-1">
    <h2>"The full round"</h2>
    <p>
      "Ride these streets in any order, and end with {game.district.customer}, at {corner_name(game.customer)}."
    </p>
  </hgroup>
  <ul class="leaders parcels" aria-label="Parcels">
    for id in game.parcels {
      street = game.town.streets[id]
      <li>"{street.name} " <span class="muted">{wording.ends(street)}</span></li>
    }
  </ul>
  if pen.route.is_empty() {
    <p>
      "Draw the round on the map. A parcel arrives at the end of the first ride along its street."
    </p>
  } else {
    <Itinerary game={game} pen={pen}/>
  }
  <Missing game={game} pen={pen}/>
}

view Itinerary(game: game, pen: pen) {
  <ol class="leaders itinerary" aria-label="Itinerary">
    for i, id in pen.route key i {
      is_drop = game.parcels.has(id) and pen.route.find(id) == i
      is_end = pen.is_complete and i == pen.route.size - 1
      <li class.stop={is_drop or is_end}>
        "{game.town.streets[id].name} "
        <Sign street={game.town.streets[id]} label={game.labels[id]}/>
        if due(is_drop, is_end) is some(words) { <b class="due">" {words}"</b> }
      </li>
    }
  </ol>
}

table due(is_drop: Bool, is_end: Bool) -> Str? {
  true  | true  => "Parcel and customer due"
  true  | false => "Parcel due"
  false | true  => "Customer due"
  false | false => none
}

view Missing(game: game, pen: pen) {
  streets = pen.parcels_left.map(id => game.town.streets[id].name)

  <div class="missing late" role="status">
    if not streets.is_empty() {
      <p>
        "{wording.list(streets)} {if streets.size == 1 { "is" } else { "are" }} missing from the way."
      </p>
    }
    if pen.end != game.customer { <p>"The route has to end at {corner_name(game.customer)}."</p> }
  </div>
}
