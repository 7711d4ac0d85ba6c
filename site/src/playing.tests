// Steps and questions that the page's tests share.
import test_tabs { BrowserTab, css }

// Clicks corners by their letters, where * is the depot.
pub fn draw(tab: BrowserTab, corners: Str) {
  for letter in corners.chars {
    tab.click(if letter == '*' { "Ride to the depot" } else { "Ride to corner {letter}" })
  }
}

pub fn report(tab: BrowserTab) -> List<Text> { tab.texts(css(".report > *")) }
