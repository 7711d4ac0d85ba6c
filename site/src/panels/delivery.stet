// The plain delivery, which the player adds up and promises a time for.
import ../rules/town { corner_name }
import ../rules/verdict { Minutes }
import ../state/game { game }
import ../state/pen { pen }
import ../wording
import ./itinerary { Itinerary }
import ./promise_form { MinutesBox, PromiseForm }
import ./round_offer { RoundOffer }

pub view Delivery(game: game, pen: pen) {
  // Unlike the round's boxes, this one keeps its text when another tab types, until it's reopened.
  var minutes: Minutes? = pen.minutes

  fn promise() {
    if @minutes is some(minutes) and pen.is_complete { game.promise_delivery(pen.route, minutes) }
  }

  <figure>
    <blockquote>"“Don't tell me ‘soon’. Tell me the minute.”"</blockquote>
    <figcaption>"{game.district.customer}, at {corner_name(game.customer)}"</figcaption>
  </figure>
  if pen.route.is_empty() {
    <p>
      "Draw the delivery on the map, by the quickest way that you know. Then add up its minutes, jams and all."
    </p>
  } else {
    <Itinerary game={game} route={pen.route}/>
    if not pen.is_complete {
      <p class="late">{wording.wrong_end(game.customer)}</p>
    }
  }
  <PromiseForm
    label={
      if @minutes is some(minutes) { "Promise {wording.clock(minutes)}" } else { "Promise a time" }
    }
    is_enabled={@minutes is not none and pen.is_complete and game.is_open}
    on.promise={promise()}
  >
    <MinutesBox
      label="Minutes after {wording.clock(0)}"
      minutes={edit @minutes}
      on.type={pen.set_minutes(value)}
    />
  </PromiseForm>
  <p class="caution muted">
    "A promise ends the shift."
    if game.jams_labeled != game.district.jam_count {
      <b class="late">" {wording.labeled(game.jams_labeled, game.district.jam_count)}"</b>
    }
  </p>
  <RoundOffer game={game}/>
}
