// The full round, once it's taken.
import ../rules/town { corner_name }
import ../rules/verdict { Minutes }
import ../state/game { game }
import ../state/pen { pen }
import ../wording
import ./itinerary { Itinerary }
import ./promise_form { MinutesBox, PromiseForm }

pub view Round(game: game, pen: pen) {
  <hgroup id="round" tabindex="-1">
    <h2>"The full round"</h2>
    <p>
      "Ride these streets in any order, and end with {game.district.customer}, at {corner_name(game.customer)}."
    </p>
  </hgroup>
  <ul class="leaders parcels" aria-label="Parcels">
    for id in game.parcels {
      street = game.town.streets[id]
      <li>"{street.name} " <span class="muted">{wording.ends(street)}</span></li>
    }
  </ul>
  if pen.route.is_empty() {
    <p>
      "Draw the round on the map. A parcel arrives at the end of the first ride along its street."
    </p>
  } else {
    <Itinerary
      class="shaded"
      aria-label="Itinerary"
      game={game}
      route={pen.route}
      dues={dues(game, pen)}
    />
  }
  <Promises game={game} pen={pen}/>
  <p class="muted">"The promises end the shift."</p>
}

// Only the round marks its stops, since a plain delivery has just the one, at its end.
fn dues(game: game, pen: pen) -> List<Str?> {
  List.filled_by(pen.route.size, i => {
    is_drop = game.parcels.has(pen.route[i]) and pen.route.find(pen.route[i]) == i
    due(is_drop, pen.is_complete and i == pen.route.size - 1)
  })
}

table due(is_drop: Bool, is_end: Bool) -> Str? {
  true  | true  => "Parcel and customer due"
  true  | false => "Parcel due"
  false | true  => "Customer due"
  false | false => none
}

view Promises(game: game, pen: pen) {
  live times: List<Int> = pen.stop_minutes.filter_map(minutes => Int(try minutes))
  live is_ready = pen.is_complete and @times.size == pen.stop_minutes.size

  fn promise() {
    last = game.parcels.size
    if @is_ready { game.promise_round(pen.route, @times[..last], @times[last]) }
  }

  <PromiseForm
    label="Promise all four"
    is_enabled={@is_ready and game.is_open}
    on.promise={promise()}
  >
    <fieldset>
      <legend>"Your promises, in minutes after {wording.clock(0)}"</legend>
      for stop in pen.stop_order key stop {
        <StopBox
          name={street_name(game, stop) else "Customer"}
          minutes={pen.stop_minutes[stop]}
          on.type={pen.set_stop_minutes(stop, value)}
        />
      }
    </fieldset>
    <Missing game={game} pen={pen}/>
  </PromiseForm>
}

// Unlike the plain delivery's box, this one follows what another tab types.
view StopBox(name: Str, minutes: Minutes?, on.type: Minutes?) {
  var typed: Minutes? = minutes

  task follow_other_tabs {
    restart on minutes

    @typed = minutes
  }

  <MinutesBox label={name} minutes={edit @typed} on.type={on.type(value)}/>
}

// It's none for the last stop, which is the customer's.
fn street_name(game: game, stop: Int) -> Text? {
  game.town.streets[try game.parcels.get(stop)].name
}

// The round lists all that it lacks from the start, where a plain delivery waits for a street.
view Missing(game: game, pen: pen) {
  streets = pen.parcels_left.map(id => game.town.streets[id].name)
  untimed = List
    .filled_by(pen.stop_minutes.size, stop => stop)
    .filter(stop => pen.stop_minutes[stop] is none)
    .map(stop => street_name(game, stop) else "the customer")

  <div class="missing late" role="status">
    if not streets.is_empty() {
      <p>
        "{wording.list(streets)} {if streets.size == 1 { "is" } else { "are" }} missing from the way."
      </p>
    }
    if pen.end != game.customer {
      <p>{wording.wrong_end(game.customer)}</p>
    }
    if not untimed.is_empty() { <p>"Give a time for {wording.list(untimed)}."</p> }
  </div>
}
