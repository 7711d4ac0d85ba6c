import random
import test_tabs { BrowserTab, css, open_tab, wait }
import ./playing { report, send, set_off }

with test_tabs

fn tally(tab: BrowserTab) -> Text { tab.texts(css(".tally dd"))[0] }

// Whether the tab shows no total, no lateness, no equation and no ink.
fn tells_nothing(tab: BrowserTab) -> Bool {
  tab.count(css(".trip, .report b, .equation, .inked, .hand:not([transform='rotate(0)'])")) == 0
}

test "a second tab shows nothing of a rider who's called back, and lists one who isn't" {
  set_time_limit(120s)
  tabs = [open_tab("/"), open_tab("/")]
  always(
    () => tabs.all(tells_nothing),
    () => {
      set_off(tabs[0], "ADEB*")
      wait(1s)
      tabs[0].click("Call back")
      wait(10s)
    },
  )

  expect tabs.map(tally) == ["0 / par 7", "0 / par 7"]
  send(tabs[0], "")
  for tab in tabs {
    expect tab.texts(css(".times")) == ["20 min − 14 usual = 6 late"] and tally(tab) == "1 / par 7"
    expect not tells_nothing(tab)
  }
}

test "a tab that's opened in mid-ride shows nothing, until the sending tab is closed" {
  set_time_limit(120s)
  first = open_tab("/")
  set_off(first, "AB*")
  wait(1s)
  second = open_tab("/")
  expect tells_nothing(second) and first.is_visible("Call back")
  first.close()
  wait(10s)
  expect report(second) == ["Trip 1 took 7 min, on time", "Inked: 3 clear streets."]
  expect second.count(css(".map .inked")) == 3 and tally(second) == "1 / par 7"
}

// No two are alike, so a listed way says whose total it is.
const round_trips: List<Text> = [
  "AB*", "ADEB*", "BC*", "ADGFEBCFEB*", "CB*", "BEFC*", "BA*", "CFGDA*", "ABC*", "BEDA*", "CBA*",
]

fn way_of(corners: Str) -> Text {
  var way = "Depot"
  for letter in corners.chars {
    way.add(if letter == '*' { " › Depot" } else { " › {letter}" })
  }

  way
}

// A tab, with the rider that it last sent, unless it has called them back or left the shift since.
data Player { tab: BrowserTab, way: Text? = none, ridden: Duration = 0s }

type Step = send | call_back | pause | reload | reopen | stray

test "whatever three tabs do, a total that's shown counts once, and one that's called back never shows" {
  set_time_limit(240s)
  var rng = random.new(each(1..=4)), sent = 0, counted = List<Text>(), shown = Set<Text>()
  var players = List.filled_by(3, _ => Player { tab: open_tab("/") })
  steps = Step.all[..] + [Step.send, Step.send, Step.call_back, Step.pause]
  for _ in 0..30 {
    who = rng.below(players.size)
    tab = players[who].tab
    match steps[rng.below(steps.size)] {
      :send => if sent < round_trips.size and tab.count(css(".bicycle")) == 0 {
        tab.press("shift+backspace")
        set_off(tab, round_trips[sent])
        players[who] = Player { tab, way: way_of(round_trips[sent]) }
        counted.push(way_of(round_trips[sent]))
        sent += 1
      }
      :call_back => if tab.is_visible("Call back") {
        tab.click("Call back")
        counted.retain(way => way != players[who].way)
        players[who] = Player { tab }
      }
      :pause => {
        wait(1400ms)
        for edit player in players { player.ridden += 1400ms }
      }
      :reload => {
        tab.reload()
        players[who] = Player { tab }
      }
      :reopen => {
        tab.close()
        players[who] = Player { tab: open_tab("/") }
      }
      :stray => {
        tab.click("Little Wicket · day 1")
        tab.click(css(".district strong", text: "Twin Bridges, day 1"))
        tab.back()
        players[who] = Player { tab }
      }
    }

    for player in players {
      ways = player.tab.texts(css(".way"))
      expect not ways.is_empty() or tells_nothing(player.tab)
      for way in ways { shown.add(way) }
    }

    for player in players {
      can_call_back = player.tab.is_visible("Call back")
      if can_call_back { expect player.way is some(way) and not shown.has(way) }
      if player.way is not none and player.ridden < 3s { expect can_call_back }
    }
  }

  wait(10s)
  for way in shown { expect counted.has(way) }
  for player in players {
    expect player.tab.texts(css(".way")).sorted() == counted.sorted()
    expect tally(player.tab) == "{counted.size} / par 7"
  }
}
