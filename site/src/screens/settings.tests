import test_tabs { BrowserTab, css, open_blank_tab, open_tab, wait }
import ../firm { empty_firm, open_with, small_firm }
import ../page { Figures, choose_backup, figures }
import ../rules/log { Log }

with test_tabs

test "a new price list changes the hindsight, and not what was paid" {
  tab = open_with(small_firm(), "/settings")
  tab.type("Price of a day", "10")
  tab.type("Currency", "EUR")
  tab.click("Save prices")

  // All 151 days are now cheapest at €10, and Cy's unpaid one is owed at that.
  expect figures(tab)
    is Figures { as_bought: "€5,040", cheapest: "€1,510", overspent: "€3,530", .. }
}

test "prices that have soared can't make the hindsight dearer than what was paid" {
  var log = small_firm()
  log.remove_person(5)
  tab = open_with(log, "/settings")
  for term in ["day", "month", "year"] { tab.type("Price of a {term}", "99999") }
  tab.click("Save prices")
  expect figures(tab) is Figures { as_bought: "$4,990", cheapest: "$4,990", overspent: "$0", .. }
}

test "the form follows Undo, and a blank price isn't saved" {
  tab = open_with(small_firm(), "/settings")
  tab.type("Price of a day", "10")
  tab.click("Save prices")
  tab.click("Undo")
  expect tab.value("Price of a day") == "40.00"
  tab.type("Price of a year", "")
  tab.click("Save prices")
  expect tab.is_disabled("Undo")
}

test "the prices are only said to be saved if they were" {
  tab = open_with(small_firm(), "/settings")
  is_full = each(false, true)
  tab.set_storage_full(is_full)
  tab.type("Price of a day", "10")
  tab.click("Save prices")
  expect tab.is_visible("The prices are saved.") == not is_full
  expect tab.has_text(css("body"), "Your changes couldn't be saved on this device.") == is_full
}

test "the sample gives way to a log of one's own" {
  tab = open_tab("/renewals")
  tab.click("Start my own log")
  tab.type("Program", "Inkwell")
  for term in ["day", "month", "year"] { tab.type("Price of a {term}", "10") }
  tab.click("Start the log")
  tab.reload()
  expect tab.is_visible("What Inkwell has cost you") and tab.is_visible("Nobody is in the log yet")
  expect not tab.is_visible("Start my own log")
}

test "starting over always says what it erases, even from the sample" {
  tab = open_with(Log { ..small_firm(), is_sample: each(true, false) }, "/settings")
  tab.click("Start a new log")
  expect tab.has_text(css("dialog"), "erases")
    and tab.has_text(css("dialog"), "save a backup first")
}

test "a backup restores the log in another browser" {
  first = open_with(small_firm(), "/settings")
  first.click("Save a backup")
  second = open_tab("/settings", browser: "laptop")
  choose_backup(second, first.downloads()[0].body)
  expect second.is_visible("It's for Draftline, and has 3 people.")
  second.click("Replace")
  expect figures(second)
    is Figures { as_bought: "$5,070", cheapest: "$2,680", overspent: "$2,390", .. }
}

test "a wrong file, or a change of mind, leaves the log alone" {
  tab = open_with(small_firm(), "/settings")
  choose_backup(tab, `{"people": []}`)
  expect tab.is_visible("That file isn't a Seat Log backup, so nothing was changed.")
  choose_backup(tab, json.encode(empty_firm()))
  tab.click("Cancel")
  expect figures(tab)
    is Figures { as_bought: "$5,070", cheapest: "$2,680", overspent: "$2,390", .. }
}

test "a damaged log is reported, and its text isn't thrown away" {
  tab = open_blank_tab()
  tab.store(:local, "seat-log", `{"program":"Draf`)
  tab.visit("/week")
  expect tab.has_text(css(".alert"), "The saved log couldn't be read")
  tab.click("Maya Okafor, Mon Mar 1")
  expect tab.stored(:local, "seat-log.unread") == `{"program":"Draf`
}

fn open_damaged(text: Str) -> BrowserTab {
  tab = open_blank_tab()
  tab.store(:local, "seat-log", text)
  tab.visit("/settings")
  tab
}

fn start_a_log(tab: BrowserTab) {
  tab.click("Start a new log")
  tab.type(css("dialog input[maxlength]"), "Inkwell")
  for at in 1..=3 {
    tab.type(css("dialog .trio label:nth-child({at}) input"), "10")
  }

  tab.click("Start the log")
  tab.click("Prices")
}

test "a damaged log's text can be saved as a file, even after a new log is started" {
  tab = open_damaged(`{"program":"Draf`)
  tab.click("Save the damaged text")
  start_a_log(tab)
  tab.reload()
  tab.click("Save the damaged text")
  expect tab.downloads().map(file => file.text()) == [`{"program":"Draf`, `{"program":"Draf`]
}

// Presses each button that offers a damaged text, and gives what was downloaded.
fn offered(tab: BrowserTab) -> List<Text> {
  before = tab.downloads().size
  for label in tab.texts(css("button")) {
    if label.contains("damaged text") { tab.click(label) }
  }

  // A browser only begins ten downloads at a time.
  wait(2s)
  tab.downloads()[before..].map(file => file.text())
}

test "whatever the damage, the file has exactly the text that was stored" {
  unsound = json.encode(small_firm()).replace(`"id":3`, `"id":1`)
  text: Text = each("", " \r\n\t\n", "\u{feff}é\u{0}🪑", `"quoted \n"`, "null", unsound)
  tab = open_damaged(text)
  expect offered(tab) == [text]
  start_a_log(tab)
  expect offered(tab) == [text]
}

type Event = damage | save | fill_storage | reload

test "every damaged text that's kept is offered, and nothing else is" {
  tab = open_with(small_firm(), "/settings")
  var damaged = List<Text>()
  events: List<Event> = [
    :save,
    :damage,
    :save,
    each(Event.all),
    each(Event.all),
    :damage,
    :save,
    :reload,
  ]
  for at, event in events {
    match event {
      :damage => {
        damaged.push("damage {at}")
        tab.store(:local, "seat-log", "damage {at}")
      }
      :save | :fill_storage => {
        tab.set_storage_full(event == :fill_storage)
        tab.type("Price of a day", "{at + 1}")
        tab.click("Save prices")
        tab.set_storage_full(false)
      }
      :reload => tab.reload()
    }

    keys: List<Text> = ["seat-log", "seat-log.unread"]
    stored = (keys + List.filled_by(9, n => "seat-log.unread.{n}")).filter_map(
      key => tab.stored(:local, key)
    )
    expect offered(tab) == damaged.filter(text => stored.has(text))
  }
}
