// Questions that the page's tests share, about what a tab shows.
import test_tabs { BrowserTab, css }

// The bar's heading, and the line under it.
pub fn report(tab: BrowserTab) -> List<Text> { tab.texts(css(".report > *")) }

// The trips sent, as in "1 / par 7", and then the jams labeled, as in "0 / 2".
pub fn tally(tab: BrowserTab) -> List<Text> { tab.texts(css(".tally dd")) }

pub fn signs(tab: BrowserTab) -> Text { tab.texts(css(".map .sign")).join(" ") }

// The line on the map of the route that's being drawn.
pub fn drawn(tab: BrowserTab) -> Text? { tab.attribute(css(".draft .line"), "d") }

// Each listed trip's corners, newest first.
pub fn ways(tab: BrowserTab) -> List<Text> { tab.texts(css(".way")) }

pub fn itinerary(tab: BrowserTab) -> List<Text> { tab.texts(css(".itinerary li")) }

pub fn parcels(tab: BrowserTab) -> List<Text> { tab.texts(css(".parcels li")) }

// What the full round still lacks, before it can be promised.
pub fn missing(tab: BrowserTab) -> List<Text> { tab.texts(css(".missing p")) }

pub fn arrivals(tab: BrowserTab) -> List<Text> { tab.texts(css(".arrivals tbody tr")) }

// What a result says of each jam, and then of the quickest way.
pub fn answers(tab: BrowserTab) -> List<Text> { tab.texts(css(".answers li")) }

pub fn earned(tab: BrowserTab) -> List<Text> {
  tab.texts(css(".earned strong")).map(title => title.lower_ascii())
}

// Copies the result, and gives its line of stamps.
pub fn copied_score(tab: BrowserTab) -> Text {
  tab.click("Copy result")
  (tab.copied() else "").lines()[1]
}
