// What there is to do once a shift is over.
import browser
import icons { Icon }
import widgets/toasts
import ../atlas/district { District }
import ../rules/verdict { Outcome }
import ../state/game { game }
import ../state/saved
import ./districts { PostingLink }

pub view Onward(game: game, outcome: Outcome) {
  fn copy_result() {
    (district, day) = (game.district, game.day)
    stamps = outcome.stamps()
    marks =
      outcome.possible_stamps().map(stamp => if stamps.has(stamp) { "🟩" } else { "⬜" }).join("")
    lines = [
      "Only the Total Time: {district.title}, day {day}",
      "{marks} in {game.notebook.trips.size.with_noun("trip", "trips")} (par {game.par})",
      "{window.location.origin}{window.location.pathname}?district={district.name}&day={day}",
    ]
    if await Clipboard.write(lines.join("\n")) {
      toasts.show("Copied, with a link to these same jams.", kind: :success)
    } else {
      toasts.show("This browser wouldn't copy it.", kind: :error)
    }
  }

  <div class="row">
    if District.all.get(Int(game.district) + 1) is some(next) {
      <PostingLink class="button primary" posting={saved.next_posting(next)}>
        "On to {next.title}"
      </PostingLink>
    }
    <PostingLink class="button" posting={saved.next_posting(game.district)}>
      "Another day here"
    </PostingLink>
    <button class="ghost" on.click={await copy_result()}>
      <Icon name={icons.clipboard}/>"Copy result"
    </button>
  </div>
}
