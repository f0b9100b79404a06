// What the page tests have in common.
import test_tabs { BrowserTab, css }

pub fn link(tab: BrowserTab, one: Str, other: Str) {
  tab.click(one)
  tab.click(other)
}

// The length that's written on each link, in the order that they were drawn.
pub fn lengths(tab: BrowserTab) -> List<Text> { tab.texts(css(".length")) }
