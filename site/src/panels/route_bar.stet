// The bar under the map, which sums up the route that's being drawn or the trip that's just back.
import icons { Icon }
import ../rules/puzzle { max_trips }
import ../rules/route { max_streets, usual_minutes }
import ../rules/town { corner_name }
import ../state/game { game }
import ../state/pen { pen }
import ../state/rider { rider }
import ../wording
import ./hint { HintButton }
import ./stopwatch { Stopwatch }

pub view RouteBar(game: game, pen: pen, rider: rider, on.send, on.call_back) {
  <div class="route-bar">
    <Stopwatch
      minutes={game.outcome?.verdict.minutes else game.notebook.trips.last()?.total else 0}
      is_running={rider.is_out}
    />
    <p class="report" role="status"><Report game={game} pen={pen} rider={rider}/></p>
    if game.outcome is none {
      <Tools game={game} pen={pen} on.send={on.send()} on.call_back={on.call_back()}/>
    }
  </div>
}

view Tools(game: game, pen: pen, on.send, on.call_back) {
  <div class="tools">
    if pen.is_round_trip or game.can_call_back {
      <div class="call-back" class.wide={not pen.is_round_trip}>
        if game.can_call_back {
          <button class="primary" on.click={on.call_back()}>"Call back"</button>
        }
      </div>
    }
    if pen.is_round_trip { <HintButton game={game} pen={pen}/> }
    <button
      class="ghost icon"
      aria-label="Undo"
      data-tip="Take back a street"
      disabled={pen.route.is_empty()}
      on.click={pen.undo()}
    >
      <Icon name={icons.undo_2}/>
    </button>
    <button
      class="ghost icon"
      aria-label="Clear route"
      data-tip="Clear the route"
      disabled={pen.route.is_empty()}
      on.click={pen.set([])}
    >
      <Icon name={icons.x}/>
    </button>
    <button disabled={not pen.can_complete} on.click={pen.complete()}>
      if pen.is_round_trip { "Head home" } else { "Head to the customer" }
    </button>
    if pen.is_round_trip {
      <button
        class="primary"
        disabled={not (pen.is_complete and game.can_send)}
        on.click={on.send()}
      >
        <Icon name={icons.bike}/>
        "Send rider"
      </button>
    }
  </div>
}

view Report(game: game, pen: pen, rider: rider) {
  if rider.is_out {
    <strong>"The rider is out…"</strong>
    <span>"They won't say where they were held up."</span>
  } else if game.outcome is some(outcome) {
    ending = if outcome.is_full_round() { "round" } else { "delivery" }
    <strong>"The {ending} took {outcome.verdict.minutes} min."</strong>
    <span>
      "The shift is over, and the map shows where the jams really were."
      if game.missed_way is not none { " The quickest way is in pink." }
    </span>
  } else if pen.is_round_trip and not pen.route.is_empty() and not game.can_send {
    <strong class="late">"All {max_trips} riders have been out."</strong>
    <span>"Pencil in your best guess, and make the delivery."</span>
  } else if pen.was_refused {
    <strong class="late">"That's too far."</strong>
    duty = if pen.is_full_round { "drop every parcel and finish" } else { "finish" }
    <span>"A rider has to {duty} within {max_streets} streets."</span>
  } else if pen.was_called_back {
    <strong>"Called back."</strong>
    <span>"Mend the route, or send it again."</span>
  } else if not pen.route.is_empty() {
    <strong>"Usually {usual_minutes(game.town, pen.route)} min"</strong>
    <span>"{pen.route.size} of at most {max_streets} streets"</span>
  } else if pen.is_full_round {
    <strong>"Draw the round."</strong>
    <span>"It drops {game.parcels.size} parcels, and ends at {corner_name(game.customer)}."</span>
  } else if not pen.is_round_trip {
    <strong>"Draw the delivery."</strong>
    <span>"It runs from the depot to {corner_name(game.customer)}."</span>
  } else if game.notebook.trips.last() is some(trip) {
    <strong>
      "Trip {game.notebook.trips.size} took {trip.total} min, "
      <b class={if trip.late() == 0 { "on-time" } else { "late" }}>
        {wording.lateness(trip)}
      </b>
    </strong>
    <span>{wording.news(game.town, game.notebook)}</span>
  } else {
    <strong>"Draw a round trip."</strong>
    <span>"Click corners, or drag from the yellow depot."</span>
  }
}
