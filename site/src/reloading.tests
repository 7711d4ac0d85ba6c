import test_tabs { open_tab }
import ./playing { report, send }

with test_tabs

test "a reload stays on day 1 after a move on day 40, where a new tab's home page opens" {
  first = open_tab("/")
  send(first, "AB*")
  send(open_tab("/?district=wicket&day=40"), "BC*")
  first.reload()
  expect first.is_visible("Little Wicket · day 1")
  expect report(first)[0] == "Trip 1 took 7 min, on time"
  third = open_tab("/")
  expect third.is_visible("Little Wicket · day 40")
  expect report(third)[0] == "Trip 1 took 6 min, on time"
}
