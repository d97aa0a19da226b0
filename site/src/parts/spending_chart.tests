import test_tabs { css }
import ../firm { days_between, empty_firm, firm_of, open_with, small_firm }
import ../rules/helpers { bought, day_passes_for, on }
import ../rules/purchases { Purchase }

with test_tabs

test "the chart's lines end at the totals, on an axis of $6,000" {
  tab = open_with(small_firm(), "/")
  expect tab.texts(css(".level")) == ["$0", "$2K", "$4K", "$6K"]
  expect tab.texts(css(".month")) == ["May", "Jul", "Sep", "Nov", "2027", "Mar"]
  bought = tab.attribute(css("polyline.bought"), "points") else ""
  cheapest = tab.attribute(css("polyline.cheapest"), "points") else ""
  expect bought.starts_with("0,100 ") and bought.ends_with(" 100,15.5")
  expect cheapest.starts_with("0,100 ") and cheapest.ends_with(" 100,55.33")

  // The shading goes out along one line, and back along the other.
  expect (tab.attribute(css("polygon.overspent-fill"), "points") else "").contains(
    " 100,15.5 100,55.33 "
  )
}

test "pointing at the chart reads off a day, until the pointer leaves" {
  tab = open_with(small_firm(), "/")
  tab.hover(css(".slice[style*='left: 0%']"))
  expect tab.texts(css("figcaption > *"))
    == ["By Apr 6, 2026", "As bought $60", "Cheapest $0", "Overspent $60"]
  tab.hover(css("h1"))
  expect tab.texts(css("figcaption > *"))
    == ["By Mar 1, 2027", "As bought $5,070", "Cheapest $2,680", "Overspent $2,390"]
}

test "the keyboard reads a day off the chart, until the focus leaves" {
  tab = open_with(small_firm(), "/")
  tab.press_in("Day to read off", "home")
  expect tab.texts(css("figcaption > *"))
    == ["By Apr 6, 2026", "As bought $60", "Cheapest $0", "Overspent $60"]
  tab.focus("Add a person")
  expect tab.texts(css("figcaption b"))[0] == "Mar 1, 2027"
}

test "the arrow keys reach all that pointing at a chart can show" {
  tab = open_with(small_firm(), each("/", "/people/5"))
  var pointed = List<List<Text>>()
  for at in 1..=tab.count(css(".slice")) {
    tab.hover(css(":nth-child({at} of .slice)"))
    pointed.push(tab.texts(css("figcaption b")))
  }

  tab.hover(css("h1"))
  for figures in reverse pointed {
    expect tab.texts(css("figcaption b")) == figures
    tab.press_in("Day to read off", "left")
  }

  for figures in pointed {
    expect tab.texts(css("figcaption b")) == figures
    tab.press("right")
  }
}

test "nothing is overspent on a day when the cheapest plan is still ahead" {
  var log = empty_firm()
  id = log.add_person("Di", on("2027-02-22"))
  log.set_used(id, [on("2027-02-22")], true)
  log.add_purchase(id, Purchase { ..bought(:year, "2027-02-22"), price: 3650_00 })
  tab = open_with(log, "/people/{id}")
  expect tab.texts(css("figcaption .key b")) == ["$80", "$40", "$40"]
  tab.hover(css(".slice[style*='left: 0%']"))
  expect tab.texts(css("figcaption .key b")) == ["$10", "$40", "$0"]
}

test "partway along, a chart can show more overspent than at its end" {
  days = days_between("2027-01-04", "2027-01-13")
  log = firm_of("Gus", days, day_passes_for(days), [], since: "2027-01-04")
  tab = open_with(log, each("/", "/people/1"))
  expect tab.texts(css("figcaption b")) == ["Mar 1, 2027", "$320", "$300", "$20"]

  // The month that would have done is spread over its 31 days, and this is the tenth.
  tab.hover(css(":nth-child(10 of .slice)"))
  expect tab.texts(css("figcaption b")) == ["Jan 13, 2027", "$320", "$96.77", "$223.23"]
}
