import test_tabs { BrowserTab, css, open_tab }
import ./playing { deliver, pencil, send }
import ./reading { report }

with test_tabs

test "a reload stays on day 1 after a move on day 40, where a new tab's home page opens" {
  first = open_tab("/")
  send(first, "AB*")
  send(open_tab("/?district=wicket&day=40"), "BC*")
  first.reload()
  expect first.is_visible("Little Wicket · day 1")
  expect report(first)[0] == "Trip 1 took 7 min, on time"
  third = open_tab("/")
  expect third.is_visible("Little Wicket · day 40")
  expect report(third)[0] == "Trip 1 took 6 min, on time"
}

type Arrival = home | mistyped_link | day_alone | link | wrong_path | list | back

// Each of these ends on a day in Little Wicket.
fn arrive_by(arrival: Arrival) -> BrowserTab {
  tab = open_tab(match arrival {
    :mistyped_link => "/?district=atlantis"
    :day_alone => "/?day=3"
    :link => "/?district=wicket&day=3"
    :wrong_path => "/nowhere"
    :home | :list | :back => "/"
  })

  if arrival == :wrong_path { tab.click("Back to the depot") }
  if arrival is :list | :back {
    tab.click("Little Wicket · day 5")
    tab.click(css(".district strong", text: "Little Wicket, day 1"))
  }

  if arrival == :back { tab.back() }
  tab
}

test "a reload shows just what the tab did, however it got there, and finished or not" {
  set_time_limit(120s)
  other = open_tab("/?district=wicket&day=5")
  send(other, "AB*")
  tab = arrive_by(each(Arrival.all))
  if each(false, true) { deliver(tab, "ADG", 12) }
  shown = tab.texts(css(".desk"))

  other.visit("/?district=circus&day=2")
  pencil(other, "Wool Gate", "+8")
  tab.reload()
  expect shown.size == 1 and tab.texts(css(".desk")) == shown
  expect open_tab("/").is_visible("Market Circus · day 2")
}

test "Back returns to the shift that the home page showed, after a move somewhere else" {
  tab = open_tab("/")
  tab.visit("/?district=wicket&day=40")
  send(tab, "BC*")
  tab.back()
  expect tab.is_visible("Little Wicket · day 1")
  tab.forward()
  expect tab.is_visible("Little Wicket · day 40")
}

test "the home page takes one place in the history, so Back can leave it" {
  tab = open_tab("/nowhere")
  tab.click("Back to the depot")
  expect tab.address() == "/?district=wicket&day=1"
  tab.back()
  expect tab.is_visible("Back to the depot")
}
