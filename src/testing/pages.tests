// Reading and filling in a repair's page.
import test_tabs { BrowserTab, css }

// The cells of the table of counts, row by row.
pub fn count_cells(tab: BrowserTab) -> List<Text> { tab.texts(css(".counts tbody td")) }

// What the "It has been edited" card says, or none if it isn't there.
pub fn card(tab: BrowserTab) -> Text? {
  if not tab.is_visible("It has been edited") { return none }
  tab.texts(css(".next-step .alert")).join(" ")
}

pub fn replaced(known: Int, by: Int) -> Text {
  "Version {by} has replaced version {known} since you last read it. Read its script and its counts before you go on."
}

pub fn explain_stock_in(tab: BrowserTab, finding: Str, text: Str) {
  tab.type("Explanation for stock", text)
  tab.click(css("label", text: finding))
  tab.click("Explain stock")
}
