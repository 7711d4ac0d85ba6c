import test_tabs { BrowserTab, css, open_tab, wait }
import ./playing { deliver, draw, open_list, pencil, send, set_off, take_round, time_field }
import ./reading { parcels, report, signs, tally, ways }

with test_tabs

fn begun(tab: BrowserTab) -> List<Text> {
  open_list(tab)
  found = tab.texts(css(".sent, .begun a"))
  tab.click("Close")
  found
}

test "the round says what it costs, and shows no parcel and begins no day until it's confirmed" {
  tab = open_tab("/")
  always(
    () => tab.count(css(".parcels")) == 0,
    () => {
      for target in ["Delivery", "Take the full round"] { tab.click(target) }
      expect tab.has_text(css("dialog"), "You've labeled 0 jams, and there are 2.")
      expect tab.has_text(css("dialog"), "no trips, hints, pencil changes or plain delivery")
      tab.click("Cancel")
      expect begun(tab).is_empty()
    },
  )

  take_round(tab)
  expect parcels(tab)
    == ["Bell Row A to B, or back", "Orchard Way C to F, or back", "The Green B to E, or back"]
  expect tab.is_focused(css("#round")) and begun(tab) == ["Begun, with no trips sent"]
  tab.visit("/?district=wicket&day=9")
  take_round(tab)
  expect begun(tab) == ["Begun, with no trips sent", "Day 9 no trips"]
}

// Whether the tab offers a trip, a hint, a pencil and the plain delivery.
fn moves_offered(tab: BrowserTab) -> List<Bool> {
  tab.click("Trips")
  on_map = [
    tab.is_visible("Send rider"),
    tab.is_visible("Hint"),
    tab.count(css(".sign-button")) > 0,
  ]
  tab.click("Delivery")
  on_map + [tab.is_visible(time_field)]
}

test "once the round is taken, no tab can send, hint, pencil or deliver, and each opens on it" {
  set_time_limit(120s)
  (first, second) = (open_tab("/"), open_tab("/"))
  draw(second, "AB*")
  expect moves_offered(second) == [true, true, true, true]
  take_round(first)
  for tab in [first, second] {
    expect moves_offered(tab) == [false, false, false, false]
    tab.click("Trips")
    tab.press("shift+enter")
    tab.reload()
    expect parcels(tab).size == 3 and tally(tab)[0] == "0 / par 7"
    expect moves_offered(tab) == [false, false, false, false]
  }
}

test "a pencil's pad that's open in another tab goes when the round is taken" {
  (first, second) = (open_tab("/"), open_tab("/"))
  second.click(css("button[aria-label^='The Green,']"))
  expect second.is_visible("+6")
  take_round(first)
  expect not second.is_visible("+6")
}

test "a yes to a question that was asked before another tab took the round changes nothing" {
  (first, second) = (open_tab("/"), open_tab("/"))
  (section, asking, yes) = each(
    ("Trips", "Hint", "Draw me a trip"),
    ("Delivery", "Take the full round", "Hand in my labels"),
  )
  for target in [section, asking] { second.click(target) }
  take_round(first)
  draw(first, "BA")
  saved = first.stored(:local, "career")
  second.click(yes)
  expect report(second)[1] == "2 of at most 16 streets" and second.stored(:local, "career") == saved
}

test "the trips, the notebook and the labels can still be read once the round is taken" {
  tab = open_tab("/")
  send(tab, "AB*")
  pencil(tab, "The Green", "+4")
  take_round(tab)
  expect signs(tab) == "3✓ 2✓ 3 2✓ 1 4 3+4 4 2 2 5 4"
  tab.click("Notebook")
  expect tab.texts(css(".ledger tbody tr")).has("Bell Row clear trip 1")
  tab.click("Trips")
  expect ways(tab) == ["Depot › A › B › Depot"]
  tab.click("Back to the full round")
  expect parcels(tab).size == 3
}

test "the round can't be taken while a rider is out, or once the shift is over" {
  tab = open_tab("/")
  set_off(tab, "AB*")
  tab.click("Delivery")
  expect tab.is_disabled("Take the full round")
  wait(5s)
  expect not tab.is_disabled("Take the full round")
  deliver(tab, "BEFG", 17)
  expect not tab.is_visible("Take the full round") and parcels(tab).is_empty()
}
