// The harder ending, which is offered beside the plain delivery.
import widgets/dialog
import ../state/game { game }
import ../wording

pub view RoundOffer(game: game) {
  fn ask() {
    if not await is_sure(wording.labeled(game.jams_labeled, game.district.jam_count)) { return }
    game.take_round()
    Window.focus("round")
  }

  <div class="offer">
    <h2>"Or ride the full round"</h2>
    <p>"Drop three parcels on the way, and promise all four times, for a fifth stamp."</p>
    <button aria-haspopup="dialog" disabled={not game.is_open} on.click={await ask()}>
      "Take the full round"
    </button>
  </div>
}

fn is_sure(labeled: Str) -> Bool {
  await dialog.confirm(
    "Take the full round?",
    detail: "This hands in your labels as they stand, ink and pencil. {labeled} "
      + "From then on there are no trips, hints, pencil changes or plain delivery. "
      + "Only then are you told where the parcels go.",
    accept: "Hand in my labels",
  )
}
