// Reads back what a screen shows.
import test_tabs { BrowserTab, css }

pub fn column(tab: BrowserTab, number: Int) -> List<Text> {
  tab.texts(css("tbody td:nth-child({number})"))
}

// The rice that's been handed out, and the rice that's still in store.
pub fn totals(tab: BrowserTab) -> List<Text> { tab.texts(css(".stats dd"))[1..3].list() }

pub fn downloaded(tab: BrowserTab) -> List<Text> {
  tab.click("Download")
  tab.downloads()[0].text().replace(`"`, "").replace("\u{feff}", "").lines().map(line => Text(line))
}
