// The log of trips. Picking one shows it on the map, and picking a second subtracts it from the
// first.
import ../rules/deduction { difference }
import ../rules/notebook { Trip }
import ../state/game { game }
import ../wording

pub view Trips(game: game) {
  fn toggle(number: Int) {
    game.picked.toggle(number)

    // The answer sticks to the window's foot, but can't rise above the top of the list.
    if game.picked.trips.size == 2 { Window.scroll_into_view("subtraction") }
  }

  trips = game.notebook.trips

  <ol class="trips">
    for number in reverse 0..trips.size {
      <li>
        <button
          class="plain trip"
          class.subtracted={game.picked.trips.get(1) == number}
          aria-pressed={game.picked.trips.has(number)}
          on.click={toggle(number)}
        >
          <Ticket game={game} number={number} trip={trips[number]}/>
        </button>
      </li>
    }
  </ol>
  if trips.size >= 2 { <Subtraction game={game}/> }
}

view Ticket(game: game, number: Int, trip: Trip) {
  live remainder = game.notebook.remainder(number)

  <strong>"Trip {number + 1}"</strong>
  <span class="times">
    "{trip.total} min − {trip.usual} usual = "
    <b class={if trip.late() == 0 { "on-time" } else { "late" }}>
      {wording.lateness(trip)}
    </b>
  </span>
  <small class="way">{wording.way(game.town, trip.route)}</small>
  if not @remainder.streets().is_empty() {
    <span class="equation">{wording.equation(game.town, @remainder)}</span>
  }
  if trip.route.any(street => game.labels[street] is :penciled(_)) {
    missing = trip.late() - trip.route.sum(street => game.labels[street].delay())
    <small class="fit" class.on-time={missing == 0}>{wording.fit(missing)}</small>
  }
}

view Subtraction(game: game) {
  <p id="subtraction" class="subtraction" role="status">
    match game.picked.trips {
      [added, subtracted] => {
        <strong>"Trip {added + 1} − trip {subtracted + 1}"</strong>
        <span class="equation">
          {wording.equation(game.town, game.notebook.equation(difference(added, subtracted)))}
        </span>
      }
      [_] => <span class="muted">"Now pick a trip to subtract from it."</span>
      else => <span class="muted">"Pick two trips to subtract one from the other."</span>
    }
  </p>
}
