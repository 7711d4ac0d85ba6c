import test_tabs { css, open_tab }
import ./playing { pencil, send }
import ./reading { signs }

with test_tabs

test "the signs show only what the totals have forced" {
  tab = open_tab("/")
  expect signs(tab) == "3 2 3 2 1 4 3 4 2 2 5 4"
  send(tab, "ADEB*")
  expect signs(tab) == "3 2 3 2 1 4 3 4 2 2 5 4"
  send(tab, "ADGFEDAB*")
  expect signs(tab) == "3✓ 2✓ 3 2✓ 1 4✓ 3+6 4 2✓ 2✓ 5✓ 4✓"
  expect tab.count(css(".road.clear")) == 8
  expect tab.attribute(css(".cars"), "d") == "M370.0 345.0L650.0 325.0"
}

test "a pencil mark lasts through a reload, and can be changed or rubbed out" {
  tab = open_tab("/")
  pencil(tab, "Mill Lane", "+4")
  pencil(tab, "Duck Walk", "Clear")
  tab.reload()
  expect tab.texts(css(".map .penciled")) == ["3+4", "3✓"]
  pencil(tab, "Mill Lane", "+9")
  pencil(tab, "Duck Walk", "Rub out")
  expect signs(tab) == "3+9 2 3 2 1 4 3 4 2 2 5 4"
}

test "ink replaces a wrong guess, and a guess never becomes ink" {
  tab = open_tab("/")
  pencil(tab, "Mill Lane", "+4")
  pencil(tab, "The Green", "+6")
  send(tab, "AB*")
  expect tab.texts(css(".map .inked")) == ["3✓", "2✓", "2✓"]
  expect tab.texts(css(".map .penciled")) == ["3+6"] and tab.count(css(".cars")) == 0
}
