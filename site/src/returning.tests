import random
import test_tabs { BrowserTab, css, open_tab }
import ./atlas/district { District }
import ./playing { deliver, draw, pencil, report, send }

with test_tabs

fn open_list(tab: BrowserTab) { tab.click(css("header [aria-haspopup=dialog]")) }

// Each day that "Where to next?" offers, and what it says of their trips.
fn offers(tab: BrowserTab) -> List<Text> { tab.texts(css(".district strong, .sent, .begun a")) }

const other_districts: List<Text> = [
  "Market Circus, day 1",
  "Twin Bridges, day 1",
  "Gridlock Heights, day 1",
  "Port Snarl, day 1",
]

test "a linked day is offered once it's begun, opens as it was left, and goes when it's finished" {
  set_time_limit(120s)
  tab = open_tab("/")
  send(tab, "AB*")
  send(open_tab("/?district=wicket&day=40"), "BC*")
  tab.visit("/?district=wicket&day=9")
  pencil(tab, "The Green", "+4")
  tab.visit("/?district=wicket&day=12")
  open_list(tab)
  before_40: List<Text> = ["Little Wicket, day 1", "Begun, with 1 trip sent", "Day 9 no trips"]
  expect offers(tab) == before_40 + ["Day 40 1 trip"] + other_districts

  tab.click("Day 40 1 trip")
  expect tab.count(css("dialog")) == 0 and report(tab)[0] == "Trip 1 took 6 min, on time"
  deliver(tab, "ADG", 12)
  expect tab.is_visible("To the minute!")
  open_list(tab)
  expect offers(tab) == before_40 + other_districts
  expect open_tab("/?district=wicket&day=40").is_visible("To the minute!")
}

test "a day is begun while it has a mark or a hint, and the list follows another tab's moves" {
  (tab, other) = (open_tab("/"), open_tab("/?district=wicket&day=9"))
  open_list(tab)
  draw(other, "AB")
  expect tab.texts(css(".begun a")).is_empty()
  pencil(other, "The Green", "Clear")
  expect tab.texts(css(".begun a")) == ["Day 9 no trips"]
  pencil(other, "The Green", "Rub out")
  expect tab.count(css(".begun")) == 0
  for target in ["Hint", "Draw me a trip"] { other.click(target) }
  expect tab.texts(css(".begun a")) == ["Day 9 no trips"]
}

const ending = `"outcome":{"promise":{"route":[],"minutes":9,"labels":[]},`
  + `"verdict":{"minutes":9,"best_minutes":9,"stamps":[]}}`

// What a saved day may have, and the trips that it's listed with until it's finished.
table Moves | fields: Str                        | listed: Str? {
  untouched | `"routes":[]`                      | none
  marked    | `"marks":[{"street":1,"delay":0}]` | "no trips"
  hinted    | `"had_hint":true`                  | "no trips"
  one_trip  | `"routes":[[0,3,1]]`               | "1 trip"
  two_trips | `"routes":[[0,3,1],[0,3,1]]`       | "2 trips"
}

// As text, these would sort in another order.
const days: List<Int> = [1, 2, 3, 9, 10, 40, 99_999]

test "whatever is saved, each day that's begun and not finished is offered once, lowest first" {
  var rng = random.new(each(1..=20)), members = List<Text>(), expected = List<Text>()
  for district in District.all {
    var first_unfinished = 1, first = List<Text>(), others = List<Text>()
    for day in days {
      (moves, is_over) = (Moves.all[rng.below(Moves.all.size)], rng.below(3) == 0)
      fields = if is_over { "{moves.fields},{ending}" } else { moves.fields }
      members.push("\"{district.name}-{day}\":\{{fields}\}")
      if is_over and day == first_unfinished { first_unfinished += 1 }
      if is_over { continue }
      trips = moves.listed else continue
      if day == first_unfinished {
        first.push("Begun, with {trips} sent")
      } else {
        others.push("Day {day} {trips}")
      }
    }

    expected.push("{district.title}, day {first_unfinished}")
    expected += first + others
  }

  rng.shuffle(edit members)
  tab = open_tab("/")
  tab.store(:local, "career", `{"shifts":{` + members.join(",") + `}}`)
  open_list(tab)
  expect offers(tab) == expected
}
