import test_tabs { css, open_tab }
import ./playing { deliver, pencil, report, send }

with test_tabs

test "following the old hand finds both jams in par, but not par's stamp" {
  set_time_limit(120s)
  tab = open_tab("/")
  for trip in 1..=7 {
    tab.click("Hint")
    if trip == 1 { tab.click("Draw me a trip") }
    send(tab, "")
  }

  expect tab.texts(css(".tally dd")) == ["7 / par 7", "2 / 2"]
  expect tab.texts(css(".map .inked.jam")) == ["3+6", "4+5"]
  tab.click("Hint")
  expect tab.has_text(css(".toast"), "no more trips") and tab.is_disabled("Send rider")
  deliver(tab, "ADG", 12)
  expect tab.texts(css(".stamps li:not(.earned) small"))
    == ["Label every jam within par, with no hints."]
}

test "a hint that's declined draws nothing and costs nothing" {
  tab = open_tab("/")
  tab.click("Hint")
  tab.click("Cancel")
  expect report(tab)[0] == "Draw a round trip."
  pencil(tab, "The Green", "+6")
  pencil(tab, "Orchard Way", "+5")
  deliver(tab, "ADG", 12)
  expect tab.count(css(".earned")) == 4
}
