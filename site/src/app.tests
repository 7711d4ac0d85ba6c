import test_tabs { css, open_tab }

test "the map names each street of the district in the address" with test_tabs {
  tab = open_tab("/?district=circus")
  expect tab.count(css(".road")) == 18
  expect tab.texts(css("svg .name"))[..2] == ["Wall Street", "North Parade"]
}
