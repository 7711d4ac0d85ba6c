import test_tabs { BrowserTab, css, open_tab }
import ./playing { draw, fill_in_delivery, pencil, send, time_field }
import ./reading { itinerary, report, ways }
import ./saves { SavedDraft, laps, store_draft }

with test_tabs

test "the minutes that were typed are still there after a look at the notebook" {
  tab = open_tab("/")
  tab.click("Delivery")
  tab.type(time_field, "12")
  for section in ["Notebook", "Delivery"] { tab.click(section) }
  expect tab.value(time_field) == "12"
}

test "a half-drawn trip lasts through a reload" {
  tab = open_tab("/")
  draw(tab, "ADGFE")
  tab.reload()
  expect report(tab) == ["Usually 18 min", "5 of at most 16 streets"]
}

type Absence = other_section | other_district | other_day | reload | closed_tab

fn come_back_from(absence: Absence, tab: BrowserTab) -> BrowserTab {
  match absence {
    :other_section => tab.click("Notebook")
    :other_district => {
      tab.click("Little Wicket · day 1")
      tab.click(css(".district strong", text: "Twin Bridges, day 1"))
      scribble_and_go_back(tab)
    }
    :other_day => {
      tab.visit("/?district=wicket&day=2")
      scribble_and_go_back(tab)
    }
    :reload => tab.reload()
    :closed_tab => {
      tab.close()
      return open_tab("/")
    }
  }

  tab
}

// Another shift starts blank, and what's done there stays there.
fn scribble_and_go_back(tab: BrowserTab) {
  expect report(tab)[0] == "Draw a round trip."
  draw(tab, "C")
  tab.click("Delivery")
  expect report(tab)[0] == "Draw the delivery." and tab.value(time_field) == ""
  draw(tab, "C")
  tab.type(time_field, "99")
  tab.back()
}

test "all that a player has made is there when they come back, however they left" {
  set_time_limit(120s)
  before = open_tab("/")
  send(before, "AB*")
  pencil(before, "The Green", "+4")
  draw(before, "AD")
  fill_in_delivery(before, "BE", 17)

  tab = come_back_from(each(Absence.all), before)
  tab.click("Trips")
  expect ways(tab) == ["Depot › A › B › Depot"]
  expect report(tab) == ["Usually 7 min", "2 of at most 16 streets"]
  tab.click("Delivery")
  expect itinerary(tab) == ["High Street 2✓", "The Green 3+4"]
  expect tab.value(time_field) == "17"
}

test "a trip that has been sent, or a time that's rubbed out, doesn't come back" {
  tab = open_tab("/")
  send(tab, "AB*")
  tab.click("Delivery")
  for minutes in ["12", each("", "12x")] { tab.type(time_field, minutes) }
  tab.reload()
  expect report(tab)[0] == "Trip 1 took 7 min, on time"
  tab.click("Delivery")
  expect tab.value(time_field) == ""
}

test "two tabs on one shift draw one route, which is sent once" {
  (first, second) = (open_tab("/"), open_tab("/"))
  draw(first, "A")
  draw(second, "B")
  send(first, "*")
  expect report(second)[0] == "Trip 1 took 7 min, on time" and second.is_disabled("Send rider")
}

test "a delivery's box takes the minutes from another tab when it's opened, and not while it's open" {
  set_time_limit(120s)
  (first, second) = (open_tab("/"), open_tab("/"))
  for tab in [first, second] { tab.click("Delivery") }
  first.type(time_field, "12")
  expect second.value(time_field) == ""
  second.reload()
  second.click("Delivery")
  expect second.value(time_field) == "12"
  second.type(time_field, "30")
  expect first.value(time_field) == "12"
}

test "a saved draft that no rider could finish is left out" {
  trip: List<Int> = each([99], [0, 0], [5], laps(6))
  tab = open_tab("/")
  store_draft(tab, SavedDraft { trip })
  expect report(tab)[0] == "Draw a round trip."
  draw(tab, "B")
  expect report(tab) == ["Usually 2 min", "1 of at most 16 streets"]
}
