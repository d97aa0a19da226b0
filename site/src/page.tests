// Ways to read and work the page, for the tests of more than one screen or part.
import test_tabs { BrowserTab, css }

// The texts of one part of the cards of advice, such as "h3", or just of the cards for `name`.
pub fn card(tab: BrowserTab, part: Str, name: Str? = none) -> List<Text> {
  cards = if name is some(person) { "[aria-label='Advice for {person}']" } else { ".advice" }
  tab.texts(css("{cards} {part}"))
}

pub data Figures { as_bought: Text, cheapest: Text, overspent: Text, committed: Text, saving: Text }

// The firm's totals, each found by its label. This goes to the overview, if the tab isn't there.
pub fn figures(tab: BrowserTab) -> Figures {
  if tab.address() != "/" { tab.click("Overview") }
  Figures {
    as_bought: figure(tab, "As bought"),
    cheapest: figure(tab, "Cheapest in hindsight"),
    overspent: figure(tab, "Overspent"),
    committed: figure(tab, "Committed"),
    saving: figure(tab, "You could still save"),
  }
}

fn figure(tab: BrowserTab, label: Str) -> Text {
  at = tab.texts(css(".stats dt")).find(label) else panic("the overview has no {label}")
  tab.texts(css(".stats dt + dd"))[at]
}

// Downloads the calendar file from Renewals, and joins up the lines that it folded.
pub fn calendar_text(tab: BrowserTab) -> Text {
  tab.click("Add deadlines to my calendar")
  file = tab.downloads().last() else panic("a calendar was downloaded")
  file.text().replace("\r\n ", "").replace(`\,`, ",")
}

// Those of its lines that give one of these `properties`, such as "SUMMARY".
pub fn calendar_lines(tab: BrowserTab, properties: [Text]) -> List<Text> {
  text = calendar_text(tab)
  text.lines().filter(line => properties.any(it => line.starts_with(it))).map(line => Text(line))
}

// Picks a backup on Prices, which then asks whether to restore it.
pub fn choose_backup(tab: BrowserTab, contents: [u8]) {
  tab.add_file("backup.json", "application/json", contents)
  tab.click("Restore a backup")
  tab.type(css("[type=file]"), "backup.json")
}

// The rows of the screen's table.
pub fn rows(tab: BrowserTab) -> List<Text> { tab.texts(css("tbody tr")) }
