// Saves and drafts that the page's tests begin from. These records share nothing with the page's
// own, so that a change to the form of a save fails a test. A field that's none is left out.
import json { Json }
import test_tabs { BrowserTab }

pub data SavedShift is Json {
  routes: List<List<Int>>? = none,
  out: List<SavedRide>? = none,
  marks: List<SavedMark>? = none,
  had_hint: Bool? = none,
  handed_in: List<Int>? = none,
  outcome: SavedOutcome? = none,
  keeps_old_par: Bool? = none,
}

pub data SavedRide is Json { route: List<Int>, left_at: Text }
pub data SavedMark is Json { street: Int, delay: Int }

pub data SavedOutcome is Json {
  promise: SavedPromise,
  verdict: SavedVerdict,
  drops: List<SavedDrop>? = none,
}

pub data SavedPromise is Json { route: List<Int>, minutes: Int, labels: List<Int> = [] }
pub data SavedVerdict is Json { minutes: Int, best_minutes: Int, stamps: List<Text> = [] }
pub data SavedDrop is Json { street: Int, promised: Int, minutes: Int }

pub data SavedDraft is Json {
  trip: List<Int>? = none,
  delivery: List<Int>? = none,
  round: List<Int>? = none,
}

// Depot › A › B › Depot in Little Wicket, which runs on time.
pub const lap: List<Int> = [0, 3, 1]

// One route that rides the lap again and again.
pub fn laps(count: Size) -> List<Int> { List.filled(count, lap).flat_map(streets => streets) }

// An open tab takes each of these for another tab's save, unless it isn't heard.
pub fn store_shifts(tab: BrowserTab, shifts: Map<Text, SavedShift>, is_heard: Bool = true) {
  tab.store(:local, "career", json.fill(`{"shifts":?}`, shifts), is_heard: is_heard)
}

pub fn store_shift(
  tab: BrowserTab,
  shift: SavedShift,
  key: Str = "wicket-1",
  is_heard: Bool = true,
) {
  var shifts = Map<Text, SavedShift>()
  shifts[key] = shift
  store_shifts(tab, shifts, is_heard: is_heard)
}

pub fn store_trips(tab: BrowserTab, routes: List<List<Int>>, key: Str = "wicket-1") {
  store_shift(tab, SavedShift { routes }, key: key)
}

pub fn store_draft(tab: BrowserTab, draft: SavedDraft) {
  tab.store(:local, "drafts", json.fill(`{"shifts":{"wicket-1":?}}`, draft))
}

test "a field that a test doesn't give is left out of its save, as an old release left it out" {
  expect json.encode(SavedShift { routes: [lap], marks: [], had_hint: false })
    == `{"routes":[[0,3,1]],"marks":[],"had_hint":false}`
}
