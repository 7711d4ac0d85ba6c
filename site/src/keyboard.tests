import test_tabs { BrowserTab, css, open_tab, wait }
import ./playing { time_field }
import ./reading { report }

with test_tabs

test "a trip can be drawn, mended and sent from the keyboard, but only once" {
  tab = open_tab("/")
  for key in ["c", "shift+backspace", "a", "d", "backspace", "z", "b", "shift+enter"] {
    tab.press(key)
  }

  expect report(tab) == ["Usually 5 min", "2 of at most 16 streets"]
  for key in [".", "shift+enter", "shift+enter"] { tab.press(key) }
  wait(5s)
  expect report(tab)[0] == "Trip 1 took 7 min, on time"
}

test "keys in the time field don't draw, and a delivery can't be sent as a trip" {
  tab = open_tab("/")
  tab.click("Delivery")
  for key in ["a", "g", "shift+enter"] { tab.press(key) }
  for key in ["backspace", "b", "shift+b"] { tab.press_in(time_field, key) }
  expect report(tab) == ["Usually 12 min", "3 of at most 16 streets"]
}

test "the help lists the keys, which do nothing behind it" {
  tab = open_tab("/")
  tab.click("How to play")
  expect tab.has_text(css("dialog"), "Take back a street")
  expect tab.has_text(css("dialog"), "The full round is the harder ending.")
  expect tab.has_text(css("dialog"), "Calling back costs nothing.")
  expect tab.has_text(css("dialog"), "Call the rider back")
  tab.press("a")
  tab.click("Back to work")
  expect report(tab)[0] == "Draw a round trip."
}

test "a corner's letter can be typed as the capital that the map shows" {
  tab = open_tab("/")
  tab.press("shift+a")
  expect report(tab) == ["Usually 3 min", "1 of at most 16 streets"]
}

fn tab_to(tab: BrowserTab, target: Str) {
  for _ in 0..40 {
    tab.press("tab")
    if tab.is_focused(target) { return }
  }

  panic("Tab doesn't reach it")
}

test "a round can be taken, drawn and promised from the keyboard" {
  set_time_limit(120s)
  tab = open_tab("/")
  tab.set_frame_rate(4)
  tab.press_in("Trips", "end")
  tab_to(tab, "Take the full round")
  for key in ["enter", "escape", "enter"] { tab.press(key) }
  tab_to(tab, "Hand in my labels")
  for key in ["enter", "b", "a", "d", "g", "backspace", "e", "b", "c", "f", "."] { tab.press(key) }
  for key in ["tab", "4", "tab", "1", "9", "tab", "2", "9", "tab", "3", "3", "enter"] {
    tab.press(key)
  }

  wait(5s)
  expect tab.is_focused(css(".headline")) and tab.count(css(".arrivals .on-time")) == 4
}
