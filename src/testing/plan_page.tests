// What the Plan page shows.
import test_tabs { BrowserTab, css }

// Each step, as in "Ace 4 1", or "Zed New 6".
pub fn steps_shown(tab: BrowserTab) -> List<Text> {
  tab.texts(css(".chain :is(a, .hop b)")).chunks(3).map(parts => parts.join(" "))
}

// Each step that has a mark, as in "Ace: Agreed".
pub fn marks_shown(tab: BrowserTab) -> List<Text> {
  tab.texts(css(".chain li:has(.badge) :is(a, .badge)")).chunks(2).map(parts => parts.join(": "))
}

// The lines that the open question lists.
pub fn question(tab: BrowserTab) -> List<Text> { tab.texts(css("dialog li p")) }
