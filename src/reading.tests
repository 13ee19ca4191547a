// Reads back what a screen shows.
import test_tabs { BrowserTab, css }

// The cells under a table's heading.
pub fn column(tab: BrowserTab, heading: Str) -> List<Text> {
  headings = tab.texts(css("thead th"))
  position = headings.find(heading) else panic("the headings are {headings.join(", ")}")
  tab.texts(css("tbody td:nth-child({position + 1})"))
}

// The rice that's been handed out, and the rice that's still in store.
pub fn totals(tab: BrowserTab) -> List<Text> { tab.texts(css(".stats dd"))[1..3].list() }

// The lines of the sheet's download, without its quotes and its byte-order mark.
pub fn downloaded(tab: BrowserTab) -> List<Text> {
  tab.click("Download")
  tab.downloads()[0].text().replace(`"`, "").replace("\u{feff}", "").lines().map(line => Text(line))
}

// A fisher's share, and then the label and the figure of each amount below it.
pub fn amounts(tab: BrowserTab) -> List<Text> {
  tab.texts(css(".statement .figure, .amounts dt, .amounts dd"))
}
