import test_tabs { css, open_blank_tab, open_tab }
import ./atlas/district { District }
import ./playing { take_round }
import ./saves { SavedMark, SavedShift, store_shift }

with test_tabs

test "the map marks the three streets alike, once the round is taken" {
  tab = open_tab("/")
  for target in ["Delivery", "Take the full round"] { tab.click(target) }
  expect tab.count(css(".parcel, .has-parcel")) == 0
  tab.click("Cancel")
  expect tab.count(css(".parcel, .has-parcel")) == 0
  take_round(tab)
  expect tab.count(css(".parcel")) == 3 and tab.count(css(".has-parcel")) == 3
  for (name, line) in [
    ("Bell Row", "M310.0 115.0L370.0 345.0"),
    ("Orchard Way", "M290.0 575.0L610.0 580.0"),
    ("The Green", "M370.0 345.0L650.0 325.0"),
  ] {
    expect tab.is_visible(css(".parcel[aria-label='Parcel on {name}']"))
    expect tab.count(css(".has-parcel[d='{line}']")) == 1
  }
}

// atlas/curbside.tests tries every street, at the sizes that these have on the smallest phone.
test "parcels touch no sign or corner, even when every sign is at its widest" {
  set_time_limit(120s)
  district = each(District.all)
  marks =
    List.filled_by(district.plan().town.streets.size, street => SavedMark { street, delay: 8 })
  tab = open_blank_tab()
  store_shift(tab, SavedShift { marks, handed_in: [] }, key: "{district.name}-1")
  tab.visit("/?district={district.name}")
  for (width, height) in [(320, 700), (390, 800), (568, 320), (960, 560), (1440, 900)] {
    tab.resize(width, height)
    parcels = tab.bounding_boxes(css(".parcel"))
    expect parcels.size == 3
    for other in tab.bounding_boxes(css(".map .sign, .corner, .customer")) {
      for parcel in parcels {
        is_beside = parcel.x >= other.x + other.width or other.x >= parcel.x + parcel.width
        expect is_beside
          or parcel.y >= other.y + other.height
          or other.y >= parcel.y + parcel.height
      }
    }
  }
}
