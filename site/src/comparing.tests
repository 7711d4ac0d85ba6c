import random
import test_tabs { BrowserTab, css, open_tab, wait }
import ./atlas/district { District }
import ./playing { open_phone, pencil, send, set_off }
import ./reading { report, tally, ways }
import ./rules/models { ramble }
import ./saves { store_trips }

with test_tabs

fn pick(tab: BrowserTab, number: Int) { tab.click(css(".trip strong", text: "Trip {number}")) }

test "each trip lists its times, its corners and what's still unexplained, newest first" {
  tab = open_tab("/")
  send(tab, "BEFCB*")
  expect tab.texts(css(".trip .equation"))
    == ["2 × High Street + Well Yard + The Green + Orchard Way + Plum Alley = 11"]
  send(tab, "BC*")
  expect tab.texts(css(".times")) == ["6 min − 6 usual = on time", "25 min − 14 usual = 11 late"]
  expect ways(tab) == ["Depot › B › C › Depot", "Depot › B › E › F › C › B › Depot"]
  expect tab.texts(css(".trip .equation")) == ["The Green + Orchard Way + Plum Alley = 11"]
  expect tally(tab) == ["2 / par 7", "0 / 2"]
}

test "the second trip that's picked is subtracted from the first" {
  tab = open_tab("/")
  send(tab, "BEFC*")
  send(tab, "ADEFC*")
  pick(tab, 2)
  expect tab.attribute(css(".trail.added .line"), "d")?.split('L').list().size == 12
  pick(tab, 1)
  expect tab.attribute(css(".trail.subtracted .line"), "d")?.split('L').list().size == 10
  expect tab.texts(css(".subtraction > *"))
    == ["Trip 2 − trip 1", "Mill Lane + Church Road + Kiln Row − High Street − The Green = −6"]
  pick(tab, 2)
  expect tab.is_visible("Now pick a trip to subtract from it.")
    and tab.count(css(".trail.subtracted")) == 0
}

test "sending a rider unpicks both trips at once, and calling back doesn't pick them again" {
  set_time_limit(120s)
  tab = open_tab("/")
  for corners in ["ADEB*", "BEDA*"] { send(tab, corners) }
  for number in [2, 1] { pick(tab, number) }
  expect tab.texts(css(".subtraction > *")) == ["Trip 2 − trip 1", "No unknown street is left."]
  picked = css(".trip[aria-pressed=true], .trail.added, .trail.subtracted")
  expect tab.count(picked) == 4
  set_off(tab, "BC*")
  expect tab.count(picked) == 0
  tab.click("Call back")
  expect report(tab)[0] == "Called back." and tab.count(picked) == 0
}

test "pencil marks are checked against each trip, counting repeats" {
  tab = open_tab("/")
  send(tab, "BEDGFEB*")
  pencil(tab, "The Green", "+5")
  expect tab.texts(css(".fit")) == ["Your labels leave 2 min unexplained."]
  pencil(tab, "Kiln Row", "+3")
  expect tab.texts(css(".fit")) == ["Your labels add 1 min too many."]
  pencil(tab, "Kiln Row", "+2")
  expect tab.texts(css(".fit")) == ["Your labels fit this trip."]
  expect tally(tab)[1] == "2 / 2"
}

// The page would take a second tap in the same place, straight away, for a double tap.
fn tap(tab: BrowserTab, number: Int) {
  tab.tap(css(".trip strong", text: "Trip {number}"))
  wait(600ms)
}

fn is_answer_in_view(tab: BrowserTab, height: Int) -> Bool {
  lines = tab.bounding_boxes(css(".subtraction > *"))
  lines.size == 2 and lines.all(line => line.y >= 0.0 and line.y + line.height <= F64(height))
}

test "on a phone, the answer for the newest two of five trips is on the screen" {
  set_time_limit(120s)
  tab = open_phone(390, 664)
  for corners in ["ADEB*", "ADEFC*", "BEFC*", "CFGDA*", "ADGFEB*"] { send(tab, corners) }
  for number in [5, 4] { tap(tab, number) }
  expect tab.texts(css(".subtraction .equation"))
    == ["High Street + The Green − Duck Walk − Orchard Way = 1"]
  expect is_answer_in_view(tab, 664)
}

test "on a phone, the answer for the newest two of 24 trips, or the oldest, is on the screen" {
  set_time_limit(120s)
  tab = open_phone(360, 640)
  pair: List<List<Int>> = [[0, 5, 8, 6, 1], [2, 7, 11, 10, 5, 0]]
  store_trips(tab, List.filled_by(24, trip => pair[trip % 2]))
  for number in each([24, 23], [2, 1]) { tap(tab, number) }
  expect is_answer_in_view(tab, 640)
}

test "in any window, each trip can be read clear of the answer, which shows wherever it's picked" {
  set_time_limit(240s)
  (width, height) = each((320, 568), (390, 664), (667, 320), (768, 1024), (960, 560), (1280, 800))
  count = each(2, 24)
  var rng = random.new(width)
  routes =
    List.filled_by(count, _ => ramble(District.port.plan().town, edit rng).map(step => step.0))
  tab = open_phone(width, height, "/?district=port")
  store_trips(tab, routes, key: "port-1")

  // The first pick stays, and each of the others takes the second's place.
  first = rng.between(1, count)
  tap(tab, first)
  for number in Set.of([1, count, rng.between(1, count)]) {
    if number == first { continue }
    tap(tab, number)
    expect tab.texts(css(".subtraction strong")) == ["Trip {first} − trip {number}"]
    expect is_answer_in_view(tab, height)
  }

  // Even the last trip in the list can be scrolled out from under it.
  tab.scroll_by(css(".subtraction"), 0, 9999)
  wait(1s)
  oldest = tab.bounding_box(css(".trips li:last-child"))
  expect not oldest.overlaps(tab.bounding_box(css(".subtraction")))
  expect is_answer_in_view(tab, height) and not tab.overflows_horizontally(css("html, .page"))
}

test "the whole answer shows even if the list has only just come onto the screen" {
  set_time_limit(120s)
  tab = open_phone(320, 568)
  store_trips(tab, [[0, 5, 10, 11, 7, 2], [1, 6, 9, 7, 4, 3, 0]])
  tap(tab, 1)
  newest = css(".trips li:first-child")
  tab.scroll_by(css(".subtraction"), 0, tab.bounding_box(newest).y - 480.0)
  wait(1s)
  expect (tab.bounding_box(newest).y - 480.0).abs() < 1.0
  tab.fire_event(css(".trips li:first-child .trip"), "click")
  wait(1s)
  expect is_answer_in_view(tab, 568)
}
