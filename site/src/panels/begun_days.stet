// A district's other days that are begun and not finished. There may be dozens, so Tab stops at
// just one of them, and the arrows move among them.
import widgets/list_keys
import ../atlas/district { District }
import ../state/saved { Day, Posting }
import ../wording

const columns = 4

pub view BegunDays(district: District, days: [Day], on.choose) {
  var last_focused: Day? = none

  live tab_stop = days.find_where(day => day == @last_focused) else 0

  fn press(event: KeyEvent, at: Size) {
    if event.alt or event.ctrl or event.meta { return }
    to = position_after(event.key, at, days.size) else return
    event.prevent_default()
    Window.focus("begun-{district.name}-{days[to]}")
  }

  <div
    class="begun"
    role="toolbar"
    aria-label="Also begun in {district.title}"
    style.grid-template-columns="repeat({columns}, minmax(0, 1fr))"
  >
    <p class="muted">"Also begun" <span class="keys">" · use the arrow keys"</span></p>
    for at, day in days key day {
      posting = Posting { district, day }
      <a
        id="begun-{district.name}-{day}"
        href={posting.link()}
        tabindex={if at == @tab_stop { 0 } else { -1 }}
        on.focus={@last_focused = day}
        on.keydown={press(event, at)}
        on.click={on.choose()}
      >
        <b>"Day {day} "</b>
        <small class="muted">{wording.trips(saved.progress(posting).riders_sent())}</small>
      </a>
    }
  </div>
}

// It's none for a key that doesn't move among the days.
fn position_after(key: Str, at: Size, count: Size) -> Size? {
  match key {
    "ArrowUp" => if at < columns { at } else { at - columns }
    "ArrowDown" => min(at + columns, count - 1)
    else => list_keys.item_after(try list_keys.move_for(key, :row), at, count, :stop, _ => true)
  }
}
