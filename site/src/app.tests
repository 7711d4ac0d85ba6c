import test_tabs { css, open_tab }
import ./playing { deliver, send }
import ./reading { copied_score, report }

with test_tabs

test "the map names each street of the district in the address" {
  tab = open_tab("/?district=circus")
  expect tab.count(css(".road")) == 18
  expect tab.texts(css("svg .name"))[..2] == ["Wall Street", "North Parade"]
}

test "each shift keeps its own trips, and the home page resumes the latest" {
  set_time_limit(120s)
  tab = open_tab("/")
  send(tab, "AB*")
  tab.click("Ride to corner G")
  tab.click("Little Wicket · day 1")
  tab.click(css(".district strong", text: "Twin Bridges, day 1"))
  expect report(tab)[0] == "Draw a round trip." and tab.count(css("dialog")) == 0
  for _ in 0..2 { send(tab, "AC*") }
  tab.back()
  expect report(tab)[1] == "3 of at most 16 streets"
  tab.click("Clear route")
  expect report(tab)[0] == "Trip 1 took 7 min, on time"
  later = open_tab("/")
  expect later.is_visible("Twin Bridges · day 1") and later.count(css(".trip")) == 2
}

test "a finished shift can be shared, and leads on to a new day" {
  tab = open_tab("/")
  deliver(tab, "ADG", 12)
  tab.click("Copy result")
  [title, score, link] = (tab.copied() else "").lines() else panic("three lines are copied")
  expect title == "Only the Total Time: Little Wicket, day 1"
  expect score == "🟩⬜🟩⬜ in 0 trips (par 7)" and link.ends_with("/?district=wicket&day=1")
  tab.click("Another day here")
  tab.click("Little Wicket · day 2")
  expect tab.texts(css(".district small"))[..2]
    == ["12 streets · 2 jams · best 2 of 5 stamps", "18 streets · 2 jams"]
}

test "a mistyped address still leads to a game" {
  expect open_tab(each("/?district=atlantis", "/?district=wicket&day=0"))
    .is_visible("Little Wicket · day 1")
}

test "an unknown path has a way back" {
  tab = open_tab("/nowhere")
  tab.click("Back to the depot")
  expect tab.is_visible("Little Wicket · day 1")
}

test "the shift that README.md walks through earns four stamps in four trips" {
  set_time_limit(120s)
  tab = open_tab("/")
  send(tab, "ADEB*")
  expect report(tab) == ["Trip 1 took 20 min, 6 late", "Nothing new is inked."]
  send(tab, "ADGFEDAB*")
  expect report(tab) == ["Trip 2 took 28 min, on time", "Inked: The Green +6, 8 clear streets."]
  send(tab, "ADEFC*")
  expect report(tab) == ["Trip 3 took 23 min, 5 late", "Nothing new is inked."]
  send(tab, "BC*")
  expect report(tab) == ["Trip 4 took 6 min, on time", "Inked: Orchard Way +5, 2 clear streets."]
  deliver(tab, "ADG", 12)
  expect tab.is_visible("To the minute!") and copied_score(tab) == "🟩🟩🟩🟩 in 4 trips (par 7)"
}
