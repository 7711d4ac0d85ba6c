import random
import test_tabs { BrowserTab, css, open_blank_tab, open_tab }
import ./atlas/district { District }
import ./playing { deliver, draw, open_list, open_phone, pencil, send }
import ./reading { report }
import ./saves {
  SavedMark, SavedOutcome, SavedPromise, SavedShift, SavedVerdict, lap, store_shifts,
}

with test_tabs

// Each day that "Where to next?" offers, and what it says of their trips.
fn offers(tab: BrowserTab) -> List<Text> { tab.texts(css(".district strong, .sent, .begun a")) }

const other_districts: List<Text> = [
  "Market Circus, day 1",
  "Twin Bridges, day 1",
  "Gridlock Heights, day 1",
  "Port Snarl, day 1",
]

test "a linked day is offered once it's begun, opens as it was left, and goes when it's finished" {
  set_time_limit(120s)
  tab = open_tab("/")
  send(tab, "AB*")
  send(open_tab("/?district=wicket&day=40"), "BC*")
  tab.visit("/?district=wicket&day=9")
  pencil(tab, "The Green", "+4")
  tab.visit("/?district=wicket&day=12")
  open_list(tab)
  before_40: List<Text> = ["Little Wicket, day 1", "Begun, with 1 trip sent", "Day 9 no trips"]
  expect offers(tab) == before_40 + ["Day 40 1 trip"] + other_districts

  tab.click("Day 40 1 trip")
  expect tab.count(css("dialog")) == 0 and report(tab)[0] == "Trip 1 took 6 min, on time"
  deliver(tab, "ADG", 12)
  expect tab.is_visible("To the minute!")
  open_list(tab)
  expect offers(tab) == before_40 + other_districts
  expect open_tab("/?district=wicket&day=40").is_visible("To the minute!")
}

test "a day is begun while it has a mark or a hint, and the list follows another tab's moves" {
  (tab, other) = (open_tab("/"), open_tab("/?district=wicket&day=9"))
  open_list(tab)
  draw(other, "AB")
  expect tab.texts(css(".begun a")).is_empty()
  pencil(other, "The Green", "Clear")
  expect tab.texts(css(".begun a")) == ["Day 9 no trips"]
  pencil(other, "The Green", "Rub out")
  expect tab.count(css(".begun")) == 0
  for target in ["Hint", "Draw me a trip"] { other.click(target) }
  expect tab.texts(css(".begun a")) == ["Day 9 no trips"]
}

const ending = SavedOutcome {
  promise: SavedPromise { route: [], minutes: 9 },
  verdict: SavedVerdict { minutes: 9, best_minutes: 9 },
}

// What a saved day may have, and the trips that it's listed with until it's finished.
const beginnings: List<(SavedShift, Text?)> = [
  (SavedShift { routes: [] }, none),
  (SavedShift { marks: [SavedMark { street: 1, delay: 0 }] }, "no trips"),
  (SavedShift { had_hint: true }, "no trips"),
  (SavedShift { routes: [lap] }, "1 trip"),
  (SavedShift { routes: [lap, lap] }, "2 trips"),
]

// As text, these would sort in another order.
const days: List<Int> = [1, 2, 3, 9, 10, 40, 99_999]

test "whatever is saved, each day that's begun and not finished is offered once, lowest first" {
  var rng = random.new(each(1..=20)), shifts = List<(Text, SavedShift)>(), expected = List<Text>()
  for district in District.all {
    var first_unfinished = 1, first = List<Text>(), others = List<Text>()
    for day in days {
      (begun, listed) = beginnings[rng.below(beginnings.size)]
      is_over = rng.below(3) == 0
      shift = if is_over { SavedShift { ..begun, outcome: ending } } else { begun }
      shifts.push(("{district.name}-{day}", shift))
      if is_over and day == first_unfinished { first_unfinished += 1 }
      if is_over { continue }
      trips = listed else continue
      if day == first_unfinished {
        first.push("Begun, with {trips} sent")
      } else {
        others.push("Day {day} {trips}")
      }
    }

    expected.push("{district.title}, day {first_unfinished}")
    expected += first + others
  }

  rng.shuffle(edit shifts)
  tab = open_tab("/")
  store_shifts(tab, Map.of(shifts, entry => entry))
  open_list(tab)
  expect offers(tab) == expected
}

// Little Wicket's days 2 to 50, and its last, each with one trip.
fn open_with_50_days(tab: BrowserTab) {
  begun = List.filled_by(49, i => i + 2) + [99_999]
  store_shifts(tab, Map.of(begun, day => ("wicket-{day}", SavedShift { routes: [lap] })))
  tab.visit("/")
  open_list(tab)
}

test "50 days are one stop for Tab, and the arrows reach any of them" {
  tab = open_blank_tab()
  open_with_50_days(tab)
  expect tab.count(css(".begun a")) == 50
  for (key, day) in [
    ("tab", 2), ("up", 2), ("left", 2), ("right", 3), ("down", 7), ("end", 99_999), ("up", 47),
    ("right", 48), ("down", 99_999), ("home", 2), ("end", 99_999), ("left", 50),
  ] {
    tab.press(key)
    expect tab.is_focused("Day {day} 1 trip")
  }

  expect tab.has_text(css(".begun"), "use the arrow keys")
  tab.press("tab")
  expect tab.is_focused(css(".district", showing: "Market Circus"))
  for key in ["shift+tab", "enter"] { tab.press(key) }
  expect tab.is_visible("Little Wicket · day 50") and tab.count(css(".trip")) == 1
}

test "50 days fit a phone's width, each large enough for a finger" {
  tab = open_phone(each(320, 390), 700)
  open_with_50_days(tab)
  expect not tab.overflows_horizontally(css("html, dialog, .begun a"))
  boxes = tab.bounding_boxes(css(".begun a"))
  expect boxes.size == 50 and boxes.all(box => box.width >= 44.0 and box.height >= 44.0)
  expect tab.bounding_box(css(".begun")).height <= 700.0
  tab.tap("Day 99999 1 trip")
  expect tab.is_visible("Little Wicket · day 99999") and tab.count(css("dialog")) == 0
}
