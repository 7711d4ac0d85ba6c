// Each street's sign shows its usual minutes and its label. Until it's inked, or the labels are
// handed in for the round, it takes a pencil mark.
import widgets/floating { Placement }
import widgets/menus { Popover }
import ../rules/label { Label }
import ../rules/puzzle { Delay, max_delay }
import ../rules/town { Street }
import ../state/game { game }
import ../wording
import ./pin { Pin }

pub view Signs(game: game) {
  for id, street in game.town.streets key id {
    known = game.labels[id]
    <Pin plan={game.plan} at={game.plan.middle(id)}>
      if known.is_certain() or game.has_round {
        <span
          role="img"
          aria-label={wording.sign(street, known)}
          data-tip={wording.sign(street, known)}
        >
          <Sign street={street} label={known}/>
        </span>
      } else {
        <Popover
          class="plain sign-button"
          aria-label={wording.sign(street, known)}
          popup_label="Label {street.name}"
          placement={Placement { align: :center }}
        >
          view label() { <Sign street={street} label={known}/> }
          <PencilPad
            street={street}
            label={known}
            on.mark={
              game.pencil(id, value)
              menus.close_popover()
            }
          />
        </Popover>
      }
    </Pin>
  }
}

pub view Sign(street: Street, label: Label) {
  <span
    class="sign"
    class.inked={label is :inked(_)}
    class.penciled={label is :penciled(_)}
    class.jam={label.is_jam()}
  >
    "{street.minutes}"
    if label.is_jam() { "+{label.delay()}" } else if label is not :unknown { "✓" }
  </span>
}

view PencilPad(street: Street, label: Label, on.mark: Delay?) {
  <div class="pad">
    <h2>{street.name}</h2>
    <p>"It usually takes {street.minutes} min. Pencil in today's delay."</p>
    for delay in 0..=max_delay {
      <button aria-pressed={label == :penciled(delay)} on.click={on.mark(delay)}>
        if delay == 0 { "Clear" } else { "+{delay}" }
      </button>
    }
    if label is not :unknown {
      <button class="ghost rub-out" on.click={on.mark(none)}>"Rub out"</button>
    }
  </div>
}
