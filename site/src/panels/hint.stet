import icons { Icon }
import widgets/dialog
import widgets/toasts
import ../state/game { game }
import ../state/pen { pen }

pub view HintButton(game: game, pen: pen) {
  fn ask() {
    route = game.suggestion() else {
      toasts.show("The old hand has no more trips to suggest. Look over the totals that you have.")
      return
    }

    if not game.had_hint and not await is_sure() { return }

    // Another tab may have taken the round while the question was open.
    if game.has_round { return }
    game.take_hint()
    pen.set(route)
  }

  <button
    class="ghost icon"
    aria-label="Hint"
    data-tip="Have the old hand draw a trip"
    disabled={not game.can_send}
    on.click={await ask()}
  >
    <Icon name={icons.lightbulb}/>
  </button>
}

fn is_sure() -> Bool {
  await dialog.confirm(
    "Ask the old hand?",
    detail: "They'll draw a trip that's worth sending, from your totals alone. You give up this shift's stamp for making par.",
    accept: "Draw me a trip",
  )
}
