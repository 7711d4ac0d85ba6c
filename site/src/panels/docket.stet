// How the shift went.
import icons { Icon }
import ../rules/verdict { Outcome, Stamp }
import ../state/game { game }
import ../wording
import ./arrivals { Arrivals }
import ./onward { Onward }

pub view Docket(game: game, outcome: Outcome) {
  (promise, verdict) = (outcome.promise, outcome.verdict)
  whom = if outcome.is_full_round() { "the customer " } else { "" }

  <hgroup class="headline" tabindex="-1" autofocus>
    <h2>{wording.punctuality(verdict.minutes - promise.minutes)}</h2>
    <p>
      "You promised {whom}{wording.clock(promise.minutes)}, and the bell rang at {wording.clock(verdict.minutes)}."
    </p>
  </hgroup>
  if outcome.is_full_round() { <Arrivals town={game.town} outcome={outcome}/> }
  <ul class="stamps">
    for stamp in outcome.possible_stamps() {
      <StampBox stamp={stamp} is_earned={outcome.stamps().has(stamp)}/>
    }
  </ul>
  <Answers game={game} outcome={outcome}/>
  if game.missed_way is some(way) {
    <p class="missed-way">
      <b>{wording.way(game.town, way)}</b>
      <small class="muted">" That's the wide pink line on the map."</small>
    </p>
  }
  <Onward game={game} outcome={outcome}/>
}

view Answers(game: game, outcome: Outcome) {
  <ul class="leaders answers">
    for id, said in outcome.promise.labels key id {
      // A damaged save may have labels for more streets than there are.
      label = game.labels.get(id) else continue
      real = label.delay()
      if real == 0 and said == 0 { continue }
      <li>
        "{game.town.streets[id].name} was {wording.delay(real)} "
        if said == real {
          <b class="on-time">"as you said"</b>
        } else if said == 0 {
          <b class="late">"you missed it"</b>
        } else {
          <b class="late">"you said {wording.delay(said)}"</b>
        }
      </li>
    }
    <li>"The quickest way took " <b>"{outcome.verdict.best_minutes} min"</b></li>
  </ul>
}

view StampBox(stamp: Stamp, is_earned: Bool) {
  <li class.earned={is_earned} style.animation-delay="{250 * Int(stamp)}ms">
    <strong>
      <Icon name={if is_earned { icons.badge_check } else { icons.circle_dashed }}/>{stamp.title}
    </strong>
    <span class="sr-only">
      if is_earned { "Earned." } else { "Not earned." }
    </span>
    <small>{stamp.goal}</small>
  </li>
}
