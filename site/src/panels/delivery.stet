// The form on which the player adds up the delivery, and promises its time.
import ../map/signs { Sign }
import ../rules/town { corner_name }
import ../rules/verdict { Minutes }
import ../state/game { game }
import ../state/pen { pen }
import ../wording
import ./round_offer { RoundOffer }

pub view Delivery(game: game, pen: pen) {
  var minutes: Minutes? = pen.minutes

  fn promise() {
    if @minutes is some(minutes) and pen.is_complete { game.promise_delivery(pen.route, minutes) }
  }

  <figure>
    <blockquote>"“Don't tell me ‘soon’. Tell me the minute.”"</blockquote>
    <figcaption>"{game.district.customer}, at {corner_name(game.customer)}"</figcaption>
  </figure>
  if pen.route.is_empty() {
    <p>
      "Draw the delivery on the map, by the quickest way that you know. Then add up its minutes, jams and all."
    </p>
  } else {
    <Itinerary game={game} route={pen.route}/>
    if not pen.is_complete {
      <p class="late">"The route has to end at {corner_name(game.customer)}."</p>
    }
  }
  <form on.submit={promise()}>
    <label>
      "Minutes after {wording.clock(0)}"
      <input
        inputmode="numeric"
        autocomplete="off"
        value={edit @minutes}
        on.input={pen.set_minutes(@minutes)}
      />
    </label>
    <button class="primary" disabled={@minutes is none or not pen.is_complete or not game.is_open}>
      if @minutes is some(minutes) { "Promise {wording.clock(minutes)}" } else { "Promise a time" }
    </button>
  </form>
  <p class="caution muted">
    "A promise ends the shift."
    if game.jams_labeled != game.district.jam_count {
      <b class="late">" {wording.labeled(game.jams_labeled, game.district.jam_count)}"</b>
    }
  </p>
  <RoundOffer game={game}/>
}

view Itinerary(game: game, route: [Int]) {
  <ol class="leaders itinerary">
    for i, id in route key i {
      <li>
        "{game.town.streets[id].name} "
        <Sign street={game.town.streets[id]} label={game.labels[id]}/>
      </li>
    }
  </ol>
}
