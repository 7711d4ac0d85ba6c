import json
import test_tabs { css, open_blank_tab, open_tab }
import ./playing { deliver, draw, send, take_round }
import ./reading { answers, report, ways }
import ./saves {
  SavedOutcome, SavedPromise, SavedShift, SavedVerdict, lap, store_shift, store_trips,
}

with test_tabs

test "when the riders run out, the page says so, and the delivery can still be made" {
  tab = open_tab("/")
  store_trips(tab, List.filled(23, lap))
  send(tab, "BC*")
  draw(tab, "BC*")
  expect report(tab)[0] == "All 24 riders have been out." and tab.is_disabled("Send rider")
  deliver(tab, "ADG", 12)
  expect tab.is_visible("To the minute!")
}

test "a save that's damaged doesn't stop the game" {
  tab = open_tab("/")
  if each(true, false) {
    tab.store(:local, "career", "not json")
  } else {
    store_trips(tab, [[99, -1]])
  }

  tab.reload()
  send(tab, "AB*")
  expect report(tab)[0] == "Trip 1 took 7 min, on time"
}

test "a saved delivery that doesn't fit the map still shows its result" {
  promise = SavedPromise {
    route: [99],
    minutes: 12,
    labels: [0, 0, 0, 0, 0, 0, 6, 0, 0, 0, 0, 0, 4],
  }

  outcome = SavedOutcome { promise, verdict: SavedVerdict { minutes: 12, best_minutes: 12 } }
  tab = open_tab("/")
  store_shift(tab, SavedShift { outcome })
  tab.reload()
  expect tab.is_visible("To the minute!") and tab.count(css(".draft")) == 0
  expect answers(tab) == [
    "The Green was +6 as you said",
    "Orchard Way was +5 you missed it",
    "The quickest way took 12 min",
  ]
}

test "the game goes on when nothing can be saved" {
  tab = open_tab("/")
  tab.set_storage_full(true)
  for corners in ["AB*", "BC*"] { send(tab, corners) }
  expect report(tab)[0] == "Trip 2 took 6 min, on time"
}

test "a picked trip may be erased from another tab" {
  tab = open_tab("/")
  send(tab, "AB*")
  tab.click(css(".trip"))
  expect tab.count(css(".trail.added")) == 1
  store_trips(tab, [])
  expect tab.count(css(".trail.added")) == 0 and tab.count(css(".road")) == 12
}

test "clicking at random breaks nothing" {
  set_time_limit(120s)
  open_tab(each("/", "/?district=circus")).run_random_steps(60)
}

test "clicking at random breaks nothing once the full round is taken" {
  set_time_limit(120s)
  tab = open_tab("/?district=heights&day=10")
  take_round(tab)
  tab.run_random_steps(60)
}

test "one damaged shift doesn't erase the others" {
  damaged = `{"shifts":{"wicket-1":{"routes":[[0,3,1]]},"port-1":{"marks":[{"street":1}]}}}`
  tab = open_tab("/")
  tab.store(:local, "career", damaged)
  tab.reload()
  send(tab, "BC*")
  tab.reload()
  expect ways(tab) == ["Depot › B › C › Depot", "Depot › A › B › Depot"]
  expect tab.stored(:local, "career.replaced") == damaged
}

test "whichever part of a save can't be read, all the others are kept" {
  set_time_limit(120s)
  shift = `{"routes":[],"marks":[{"street":1,"delay":4}],"had_hint":true}`
  var save =
    json.parse(`{"shifts":{},"latest":{"district":"port","day":9},"subtracts":false}`).tree()
  for key in ["circus-1", "port-9"] {
    expect save.put_at(["shifts", key], json.parse(shift).tree())
  }

  parts: List<List<Str>> = [["shifts", "circus-1"], ["shifts", "port-9"], ["latest"], ["subtracts"]]
  damaged = each(0..parts.size)
  expect save.put_at(parts[damaged], json.from_text("?"))

  tab = open_blank_tab()
  tab.store(:local, "career", save.json())
  tab.visit("/")
  is_resumed = tab.is_visible("Port Snarl · day 9")
  var kept = List<Bool>()
  for address in ["/?district=circus", "/?district=port&day=9"] {
    tab.visit(address)
    kept.push(tab.texts(css(".map .penciled")) == ["3+4"])
  }

  tab.click("Notebook")
  kept += [is_resumed, not tab.is_checked("Do the subtraction for me")]
  expect kept == List.filled_by(parts.size, part => part != damaged)
}

// Day 1 in Little Wicket, delivered by way of A and D.
fn delivered_in(promised: Int, taken: Int, best: Int) -> SavedShift {
  promise = SavedPromise { route: [0, 5, 10], minutes: promised }
  verdict = SavedVerdict { minutes: taken, best_minutes: best }
  SavedShift { outcome: SavedOutcome { promise, verdict } }
}

test "a saved delivery of enormous length doesn't break the stopwatch" {
  tab = open_tab("/")
  store_shift(tab, delivered_in(12, Int.max_value(), 12))
  expect tab.count(css(".stopwatch")) == 1
}

test "a saved result is shown exactly when each of its times is from 1 to 300 minutes" {
  set_time_limit(120s)
  tab = open_tab("/")
  tab.click("Delivery")
  for place in 0..3 {
    for minutes in [Int.min_value(), 0, 1, 300, 301, Int.max_value()] {
      var times = [12, 12, 12]
      times[place] = minutes
      store_shift(tab, delivered_in(times[0], times[1], times[2]))
      expect tab.is_visible(css(".headline")) == (1 <= minutes <= 300)
    }
  }
}
