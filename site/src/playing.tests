// Steps that the page's tests share. Most of them play day 1 in Little Wicket, where
// The Green (B to E) has a jam of 6 minutes and Orchard Way (C to F) has one of 5.
//
//       .--3-- A --4-- D --5--.
//      /       |2      |2      \
//     * ---2-- B --3-- E        G
//      \       |1      |2      /
//       '--3-- C --4-- F --4--'
import test_tabs { BrowserTab, css, open_blank_tab, wait }

// The label of the plain delivery's box.
pub const time_field = "Minutes after 5:00 pm"

pub fn open_phone(width: Int, height: Int, address: Str = "/") -> BrowserTab {
  tab = open_blank_tab()
  tab.add_touch_screen()
  tab.resize(width, height)
  tab.visit(address)
  tab
}

// Opens "Where to next?".
pub fn open_list(tab: BrowserTab) { tab.click(css("header [aria-haspopup=dialog]")) }

// Clicks corners by their letters, where * is the depot and > is "Head to the customer".
pub fn draw(tab: BrowserTab, corners: Str) {
  for letter in corners.chars {
    tab.click(match letter {
      '*' => "Ride to the depot"
      '>' => "Head to the customer"
      else => "Ride to corner {letter}"
    })
  }
}

// Sends a round trip, and leaves the rider out.
pub fn set_off(tab: BrowserTab, corners: Str) {
  tab.set_frame_rate(4)
  draw(tab, corners)
  tab.click("Send rider")
}

pub fn send(tab: BrowserTab, corners: Str) {
  set_off(tab, corners)
  wait(5s)
}

pub fn pencil(tab: BrowserTab, street: Str, choice: Str) {
  tab.click(css("button[aria-label^='{street},']"))
  tab.click(choice)
}

// Leaves the focus in the delivery's box, where Enter makes the promise.
pub fn fill_in_delivery(tab: BrowserTab, corners: Str, minutes: Int) {
  tab.set_frame_rate(4)
  tab.click("Delivery")
  draw(tab, corners)
  tab.type(time_field, "{minutes}")
}

// Promises a plain delivery, and leaves the rider out.
pub fn promise_delivery(tab: BrowserTab, corners: Str, minutes: Int) {
  fill_in_delivery(tab, corners, minutes)
  tab.click("Promise 5:{minutes.zero_pad(2)} pm")
}

pub fn deliver(tab: BrowserTab, corners: Str, minutes: Int) {
  promise_delivery(tab, corners, minutes)
  wait(5s)
}

pub fn take_round(tab: BrowserTab) {
  for target in ["Delivery", "Take the full round", "Hand in my labels"] { tab.click(target) }
}

// The times are for the parcels in the order of their names, and then the customer, wherever their
// boxes are.
pub fn type_times(tab: BrowserTab, times: [Int]) {
  fields = tab.texts(css("fieldset label")).sorted_by(name => (name == "Customer", name[..]))
  for i, field in fields { tab.type(field, "{times[i]}") }
}

// Promises the full round, and leaves the rider out.
pub fn promise_round(tab: BrowserTab, corners: Str, times: [Int]) {
  tab.set_frame_rate(4)
  draw(tab, corners)
  type_times(tab, times)
  tab.click("Promise all four")
}

pub fn ride_round(tab: BrowserTab, corners: Str, times: [Int]) {
  promise_round(tab, corners, times)
  wait(5s)
}
