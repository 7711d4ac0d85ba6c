import test_tabs { css, open_tab }
import ./playing { pencil, send }

with test_tabs

test "the notebook gives each inked street's working, and leaves the rest open" {
  tab = open_tab("/")
  pencil(tab, "Hay Lane", "+2")
  for corners in ["AB*", "BC*", "ADEB*", "ADEFCB*", "BEFC*"] { send(tab, corners) }
  tab.click("Notebook")
  expect tab.texts(css(".ledger tbody tr")) == [
    "Bell Row clear trip 1",
    "Church Road clear trip 3 + trip 4 − trip 5",
    "Duck Walk clear trip 2",
    "Hay Lane ?",
    "High Street clear trip 1",
    "Kiln Row clear trip 3 + trip 4 − trip 5",
    "Manor Drive ?",
    "Mill Lane clear trip 1",
    "Orchard Way ?",
    "Plum Alley ?",
    "The Green +6 trip 3",
    "Well Yard clear trip 2",
  ]
}

test "a working is divided by how often the jam was ridden" {
  tab = open_tab("/")
  for corners in ["BEDGFEB*", "ADGFEDAB*"] { send(tab, corners) }
  tab.click("Notebook")
  expect tab.texts(css(".ledger tbody tr")).has("The Green +6 (trip 1) ÷ 2")
}

test "with subtraction turned off, only the trip that ran on time is inked" {
  tab = open_tab("/")
  for corners in ["ADEB*", "ADGFEDAB*"] { send(tab, corners) }
  expect tab.count(css(".map .inked")) == 9 and tab.texts(css(".map .inked.jam")) == ["3+6"]
  tab.click("Notebook")
  tab.click("Do the subtraction for me")
  tab.reload()
  expect tab.count(css(".map .inked")) == 8 and tab.count(css(".map .inked.jam")) == 0
}
