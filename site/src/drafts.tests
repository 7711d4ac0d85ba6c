import test_tabs { open_tab }
import ./playing { draw, report }

with test_tabs

const time_field = "Minutes after 5:00 pm"

test "the minutes that were typed are still there after a look at the notebook" {
  tab = open_tab("/")
  tab.click("Delivery")
  tab.type(time_field, "12")
  for section in ["Notebook", "Delivery"] { tab.click(section) }
  expect tab.value(time_field) == "12"
}

test "a half-drawn trip lasts through a reload" {
  tab = open_tab("/")
  draw(tab, "ADGFE")
  tab.reload()
  expect report(tab) == ["Usually 18 min", "5 of at most 16 streets"]
}
