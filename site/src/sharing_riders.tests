// What happens to a rider when more than one tab is on their shift.
import random
import test_tabs { BrowserTab, css, open_tab, wait }
import ./playing { deliver, draw, fill_in_delivery, pencil, send, set_off, take_round }
import ./reading { copied_score, drawn, report, tally, ways }
import ./saves { SavedRide, SavedShift, lap, store_shift, store_trips }

with test_tabs

// Whether the tab shows no total, no lateness, no equation and no ink.
fn tells_nothing(tab: BrowserTab) -> Bool {
  tab.count(css(".trip, .report b, .equation, .inked, .hand:not([transform='rotate(0)'])")) == 0
}

test "two tabs that send riders at once share one shift" {
  set_time_limit(120s)
  (first, second) = (open_tab("/"), open_tab("/"))
  draw(first, "AB*")
  first.click("Send rider")
  send(second, "BC*")
  expect report(first)[0] == "Trip 2 took 6 min, on time" and report(second) == report(first)
}

test "a rider's total waits for them, even when another tab's has come in since" {
  set_time_limit(120s)
  (first, second) = (open_tab("/"), open_tab("/"))
  set_off(first, "AB*".repeat(5))
  set_off(second, "BC*")
  wait(3500ms)
  for tab in [first, second] { expect ways(tab) == ["Depot › B › C › Depot"] }

  // The trip that's listed keeps its number.
  wait(2s)
  for tab in [first, second] {
    expect tab.texts(css(".times")) == ["35 min − 35 usual = on time", "6 min − 6 usual = on time"]
  }
}

test "each of two tabs calls back only its own rider, even along the same route" {
  set_time_limit(120s)
  (corners, way) = each(("BC*", "Depot › B › C › Depot"), ("AB*", "Depot › A › B › Depot"))
  (first, second) = (open_tab("/"), open_tab("/"))
  set_off(first, "AB*")
  expect not second.is_visible("Call back")
  set_off(second, corners)
  first.click("Call back")
  expect ways(first).is_empty() and ways(second).is_empty() and second.is_visible("Call back")

  are_both_called_back = each(false, true)
  if are_both_called_back { second.click("Call back") }
  wait(5s)
  for tab in [first, second] {
    expect ways(tab).join("") == if are_both_called_back { "" } else { way }
  }
}

test "a second tab shows nothing of a rider who's called back, and lists one who isn't" {
  set_time_limit(120s)
  tabs = [open_tab("/"), open_tab("/")]
  always(
    () => tabs.all(tells_nothing),
    () => {
      set_off(tabs[0], "ADEB*")
      wait(1s)
      tabs[0].click("Call back")
      wait(10s)
    },
  )

  expect tabs.map(tab => tally(tab)[0]) == ["0 / par 7", "0 / par 7"]
  send(tabs[0], "")
  for tab in tabs {
    expect tab.texts(css(".times")) == ["20 min − 14 usual = 6 late"]
      and tally(tab)[0] == "1 / par 7"
    expect not tells_nothing(tab)
  }
}

test "a tab that's opened in mid-ride shows nothing, until the sending tab is closed" {
  set_time_limit(120s)
  first = open_tab("/")
  set_off(first, "AB*")
  wait(1s)
  second = open_tab("/")
  expect tells_nothing(second) and first.is_visible("Call back")
  first.close()
  wait(10s)
  expect report(second) == ["Trip 1 took 7 min, on time", "Inked: 3 clear streets."]
  expect second.count(css(".map .inked")) == 3 and tally(second)[0] == "1 / par 7"
}

test "a second tab leaves the longest ride its whole time to be called back" {
  set_time_limit(120s)
  (first, second) = (open_tab("/"), open_tab("/"))
  set_off(first, "ADEB*".repeat(2) + "AB*AB*")
  wait(4200ms)
  first.click("Call back")
  wait(10s)
  expect report(first)[0] == "Called back." and report(second)[1] == "16 of at most 16 streets"
  expect tells_nothing(first) and tells_nothing(second)
}

test "a rider whose tab is hidden is brought in, and can't be called back when it's shown" {
  set_time_limit(120s)
  (first, second) = (open_tab("/"), open_tab("/"))
  set_off(first, "AB*")
  first.hide()
  wait(10s)
  expect report(second)[0] == "Trip 1 took 7 min, on time"
  first.show()
  first.press("escape")
  wait(5s)
  expect tally(first)[0] == "1 / par 7" and tally(second)[0] == "1 / par 7"
}

test "a rider whose tab was killed is brought in within ten seconds, whatever the clock says" {
  (year, riders, time) = each((2020, 1, 100ms), (2020, 2, 100ms), (2030, 1, 10s))
  tab = open_tab("/")
  ride = SavedRide { route: lap, left_at: "{year}-01-01T00:00:00Z" }
  store_shift(tab, SavedShift { out: List.filled(riders, ride) })
  wait(time)
  expect report(tab)[0] == "Trip {riders} took 7 min, on time"
}

test "a tab that has missed the news can't call back a rider whose total has been shown" {
  tab = open_tab("/")
  set_off(tab, "AB*")
  store_shift(tab, SavedShift { routes: [lap] }, is_heard: false)
  tab.click("Call back")
  wait(5s)
  expect report(tab)[0] == "Trip 1 took 7 min, on time"
}

test "a rider who's out has begun the day, and counts as soon as their tab leaves the shift" {
  set_time_limit(120s)
  (first, second) = (open_tab("/"), open_tab("/"))
  set_off(first, "AB*")
  first.click("Little Wicket · day 1")
  expect first.texts(css(".sent")) == ["Begun, with 1 trip sent"]
  first.click(css(".district strong", text: "Twin Bridges, day 1"))
  expect report(second)[0] == "Trip 1 took 7 min, on time"
}

test "a rider's coming in doesn't change the shift that the home page opens" {
  set_time_limit(120s)
  (first, second) = (open_tab("/"), open_tab("/?district=circus"))
  set_off(first, "AB*")
  pencil(second, "Wool Gate", "+8")
  wait(10s)
  expect tally(first)[0] == "1 / par 7" and open_tab("/").is_visible("Market Circus · day 1")
}

test "the 24th rider is the last in every tab while they're out, and calling back frees their place" {
  set_time_limit(120s)
  (first, second) = (open_tab("/"), open_tab("/"))
  store_trips(first, List.filled(23, lap))
  set_off(first, "BC*")
  draw(second, "AB*")
  expect tally(second)[0] == "23 / par 7" and report(second)[0] == "All 24 riders have been out."
  expect second.is_disabled("Send rider")
  first.click("Call back")
  expect report(second)[0] == "Usually 6 min"
  send(second, "")
  expect report(second)[0] == "Trip 24 took 6 min, on time"
}

test "calling back replaces another tab's hint on the map, but the hint still costs par's stamp" {
  set_time_limit(120s)
  (first, second) = (open_tab("/"), open_tab("/"))
  draw(first, "ADEB*")
  route = drawn(first)
  set_off(first, "")
  for target in ["Hint", "Draw me a trip"] { second.click(target) }
  expect report(second)[1] == "6 of at most 16 streets"
  first.click("Call back")
  expect drawn(first) == route and drawn(second) == route
  expect report(second)[1] == "5 of at most 16 streets"
  pencil(first, "The Green", "+6")
  pencil(first, "Orchard Way", "+5")
  deliver(first, "ADG", 12)
  expect copied_score(first) == "🟩🟩🟩⬜ in 0 trips (par 7)"
}

test "a trip counts once another tab has taken the round, or made the delivery" {
  set_time_limit(120s)
  (first, second) = (open_tab("/"), open_tab("/"))
  second.set_frame_rate(4)
  set_off(first, "AB*")
  if each(false, true) {
    take_round(second)
  } else {
    fill_in_delivery(second, ">", 12)
    second.press("enter")
  }

  expect first.count(css(".bicycle")) == 1 and not first.is_visible("Call back")
  first.press("escape")
  wait(5s)
  expect ways(first) == ["Depot › A › B › Depot"]
}

test "a promise counts the trip that another tab has out, and ends that tab's shift too" {
  set_time_limit(120s)
  (first, second) = (open_tab("/"), open_tab("/"))
  store_trips(first, List.filled(7, lap))
  pencil(first, "The Green", "+6")
  pencil(second, "Orchard Way", "+5")
  draw(second, "BC*")
  second.click("Send rider")
  deliver(first, "ADG", 12)
  expect first.texts(css(".stamps li:not(.earned) small"))
    == ["Label every jam within par, with no hints."]
  expect report(second)[0] == "The delivery took 12 min." and second.is_disabled("Ride to corner A")
}

test "an ending that counts another tab's rider hands in the ink from their trip" {
  set_time_limit(120s)
  (first, second) = (open_tab("/"), open_tab("/"))
  send(first, "BEDGFEB*")
  set_off(first, "ADGFEDAB*")
  expect tally(second) == ["1 / par 7", "0 / 2"]
  if each(false, true) { take_round(second) } else { deliver(second, "ADG", 12) }
  expect tally(second) == ["2 / par 7", "1 / 2"]
}

// No two are alike, so a listed way says whose total it is.
const round_trips: List<Text> = [
  "AB*", "ADEB*", "BC*", "ADGFEBCFEB*", "CB*", "BEFC*", "BA*", "CFGDA*", "ABC*", "BEDA*", "CBA*",
]

fn way_of(corners: Str) -> Text {
  var way = "Depot"
  for letter in corners.chars {
    way.add(if letter == '*' { " › Depot" } else { " › {letter}" })
  }

  way
}

// A tab, with the rider that it last sent, unless it has called them back or left the shift since.
data Player { tab: BrowserTab, way: Text? = none, ridden: Duration = 0s }

type Step = send | call_back | pause | reload | reopen | stray

test "whatever three tabs do, a total that's shown counts once, and one that's called back never shows" {
  set_time_limit(480s)
  var rng = random.new(each(1..=4)), sent = 0, counted = List<Text>(), shown = Set<Text>()
  var players = List.filled_by(3, _ => Player { tab: open_tab("/") })
  steps = Step.all[..] + [Step.send, Step.send, Step.call_back, Step.pause]
  for _ in 0..30 {
    who = rng.below(players.size)
    tab = players[who].tab
    match steps[rng.below(steps.size)] {
      :send => if sent < round_trips.size and tab.count(css(".bicycle")) == 0 {
        tab.press("shift+backspace")
        set_off(tab, round_trips[sent])
        players[who] = Player { tab, way: way_of(round_trips[sent]) }
        counted.push(way_of(round_trips[sent]))
        sent += 1
      }
      :call_back => if tab.is_visible("Call back") {
        tab.click("Call back")
        counted.retain(way => way != players[who].way)
        players[who] = Player { tab }
      }
      :pause => {
        wait(1400ms)
        for edit player in players { player.ridden += 1400ms }
      }
      :reload => {
        tab.reload()
        players[who] = Player { tab }
      }
      :reopen => {
        tab.close()
        players[who] = Player { tab: open_tab("/") }
      }
      :stray => {
        tab.click("Little Wicket · day 1")
        tab.click(css(".district strong", text: "Twin Bridges, day 1"))
        tab.back()
        players[who] = Player { tab }
      }
    }

    for player in players {
      listed = ways(player.tab)
      expect not listed.is_empty() or tells_nothing(player.tab)
      for way in listed { shown.add(way) }
    }

    for player in players {
      can_call_back = player.tab.is_visible("Call back")
      if can_call_back { expect player.way is some(way) and not shown.has(way) }
      if player.way is not none and player.ridden < 3s { expect can_call_back }
    }
  }

  wait(10s)
  for way in shown { expect counted.has(way) }
  for player in players {
    expect ways(player.tab).sorted() == counted.sorted()
    expect tally(player.tab)[0] == "{counted.size} / par 7"
  }
}
