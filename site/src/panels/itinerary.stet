// The streets of either ending, in order, for the player to add up.
import ../map/signs { Sign }
import ../state/game { game }

// `dues` may say, for each position in the route, who is due at that street's end.
pub view Itinerary(game: game, route: [Int], dues: [Str?] = [], ...ol) {
  <ol class="leaders itinerary" ...>
    for i, id in route key i {
      due = dues.get(i) else none
      <li class.stop={due is not none}>
        "{game.town.streets[id].name} "
        <Sign street={game.town.streets[id]} label={game.labels[id]}/>
        if due is some(words) { <b class="due">" {words}"</b> }
      </li>
    }
  </ol>
}
