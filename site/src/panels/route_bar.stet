// The bar under the map, which sums up the route that's being drawn or the trip that's just back.
import icons { Icon }
import ../rules/puzzle { max_trips }
import ../rules/route { max_streets, usual_minutes }
import ../rules/route_kind { RouteKind }
import ../rules/town { corner_name }
import ../state/game { game }
import ../state/pen { pen }
import ../state/playback { playback }
import ../wording
import ./hint { HintButton }
import ./stopwatch { Stopwatch }

pub view RouteBar(
  game: game,
  pen: pen,
  playback: playback,
  can_call_back: Bool,
  on.send,
  on.call_back,
) {
  <div class="route-bar">
    <Stopwatch
      minutes={game.outcome?.verdict.minutes else game.notebook.trips.last()?.total else 0}
      is_running={playback.is_playing}
    />
    <p class="report" role="status"><Report game={game} pen={pen} playback={playback}/></p>
    if game.outcome is none {
      <Tools
        game={game}
        pen={pen}
        can_call_back={can_call_back}
        on.send={on.send()}
        on.call_back={on.call_back()}
      />
    }
  </div>
}

// What the kinds share is drawn in one place, so a button keeps the focus when the kind changes.
view Tools(game: game, pen: pen, can_call_back: Bool, on.send, on.call_back) {
  <div class="tools">
    <CallBack kind={pen.kind} is_offered={can_call_back} on.press={on.call_back()}/>
    if pen.kind == :round_trip { <HintButton game={game} pen={pen}/> }
    <PenButtons pen={pen}/>
    if pen.kind == :round_trip {
      <button
        class="primary"
        disabled={not (pen.is_complete and game.can_send)}
        on.click={on.send()}
      >
        <Icon name={icons.bike}/>
        "Send rider"
      </button>
    }
  </div>
}

// Its place is kept wherever a rider can be sent. One who's out can be called back from Delivery
// too.
view CallBack(kind: RouteKind, is_offered: Bool, on.press) {
  if kind == :round_trip or is_offered {
    <div class="call-back" class.wide={kind == :plain_delivery}>
      if is_offered {
        <button class="primary" on.click={on.press()}>"Call back"</button>
      }
    </div>
  }
}

view PenButtons(pen: pen) {
  <button
    class="ghost icon"
    aria-label="Undo"
    data-tip="Take back a street"
    disabled={pen.route.is_empty()}
    on.click={pen.undo()}
  >
    <Icon name={icons.undo_2}/>
  </button>
  <button
    class="ghost icon"
    aria-label="Clear route"
    data-tip="Clear the route"
    disabled={pen.route.is_empty()}
    on.click={pen.set([])}
  >
    <Icon name={icons.x}/>
  </button>
  <button disabled={not pen.can_complete} on.click={pen.complete()}>
    {completion_label(pen.kind)}
  </button>
}

table completion_label(kind: RouteKind) -> Str {
  :round_trip                    => "Head home"
  :plain_delivery or :full_round => "Head to the customer"
}

table duty(kind: RouteKind) -> Str {
  :round_trip or :plain_delivery => "finish"
  :full_round                    => "drop every parcel and finish"
}

view Report(game: game, pen: pen, playback: playback) {
  if playback.is_playing {
    <strong>"The rider is out…"</strong>
    <span>"They won't say where they were held up."</span>
  } else if game.outcome is some(outcome) {
    ending = if outcome.is_full_round() { "round" } else { "delivery" }
    <strong>"The {ending} took {outcome.verdict.minutes} min."</strong>
    <span>
      "The shift is over, and the map shows where the jams really were."
      if game.missed_way is not none { " The quickest way is in pink." }
    </span>
  } else if pen.kind == :round_trip and not pen.route.is_empty() and not game.can_send {
    <strong class="late">"All {max_trips} riders have been out."</strong>
    <span>"Pencil in your best guess, and make the delivery."</span>
  } else if pen.was_refused {
    <strong class="late">"That's too far."</strong>
    <span>"A rider has to {duty(pen.kind)} within {max_streets} streets."</span>
  } else if pen.was_called_back {
    <strong>"Called back."</strong>
    <span>"Mend the route, or send it again."</span>
  } else if not pen.route.is_empty() {
    <strong>"Usually {usual_minutes(game.town, pen.route)} min"</strong>
    <span>"{pen.route.size} of at most {max_streets} streets"</span>
  } else {
    <Prompt game={game} kind={pen.kind}/>
  }
}

// What the bar says while nothing is drawn.
view Prompt(game: game, kind: RouteKind) {
  match kind {
    :round_trip if game.notebook.trips.last() is some(trip) => {
      <strong>
        "Trip {game.notebook.trips.size} took {trip.total} min, "
        <b class={if trip.late() == 0 { "on-time" } else { "late" }}>
          {wording.lateness(trip)}
        </b>
      </strong>
      <span>{wording.news(game.town, game.notebook)}</span>
    }
    :round_trip => {
      <strong>"Draw a round trip."</strong>
      <span>"Click corners, or drag from the yellow depot."</span>
    }
    :plain_delivery => {
      <strong>"Draw the delivery."</strong>
      <span>"It runs from the depot to {corner_name(game.customer)}."</span>
    }
    :full_round => {
      <strong>"Draw the round."</strong>
      <span>"It drops {game.parcels.size} parcels, and ends at {corner_name(game.customer)}."</span>
    }
  }
}
