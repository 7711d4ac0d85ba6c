import test_tabs { BrowserTab, css, open_tab, wait }
import ./playing { report, send, set_off }

with test_tabs

fn tally(tab: BrowserTab) -> Text { tab.texts(css(".tally dd"))[0] }

// Whether the tab shows no total, no lateness, no equation and no ink.
fn tells_nothing(tab: BrowserTab) -> Bool {
  tab.count(css(".trip, .report b, .equation, .inked, .hand:not([transform='rotate(0)'])")) == 0
}

test "a second tab shows nothing of a rider who's called back, and lists one who isn't" {
  set_time_limit(120s)
  tabs = [open_tab("/"), open_tab("/")]
  always(
    () => tabs.all(tells_nothing),
    () => {
      set_off(tabs[0], "ADEB*")
      wait(1s)
      tabs[0].click("Call back")
      wait(10s)
    },
  )

  expect tabs.map(tally) == ["0 / par 7", "0 / par 7"]
  send(tabs[0], "")
  for tab in tabs {
    expect tab.texts(css(".times")) == ["20 min − 14 usual = 6 late"] and tally(tab) == "1 / par 7"
    expect not tells_nothing(tab)
  }
}

test "a tab that's opened in mid-ride shows nothing, until the sending tab is closed" {
  set_time_limit(120s)
  first = open_tab("/")
  set_off(first, "AB*")
  wait(1s)
  second = open_tab("/")
  expect tells_nothing(second) and first.is_visible("Call back")
  first.close()
  wait(10s)
  expect report(second) == ["Trip 1 took 7 min, on time", "Inked: 3 clear streets."]
  expect second.count(css(".map .inked")) == 3 and tally(second) == "1 / par 7"
}
