import test_tabs
import ../firm { firm_of, midweek, open_ana, open_flo, open_with, seat }
import ../page { card }
import ../rules/helpers { away, leaving, project }

with test_tabs

const opener = "What to buy, and when"

test "a card opens to list what to buy, by date" {
  tab = open_ana([leaving("2027-06-16")])
  expect card(tab, "tbody tr") == []
  tab.click(opener)
  expect card(tab, "tbody tr") == ["Monthly Apr 15, 2027 $300", "Monthly May 17, 2027 $300"]
}

test "a long list is shown whole, and adds up to the card's figure" {
  tab = open_flo([away("2027-07-01", "2027-09-30"), midweek])
  tab.click(opener)
  prices = card(tab, "tbody td:last-child")
  expect (prices.count(it => it == "$300"), prices.count(it => it == "$40"), prices.size)
    == (2, 30, 32)
  rows = card(tab, "tbody tr")
  expect rows[0] == "Day pass Apr 19, 2027 $40" and rows[31] == "Day pass Apr 10, 2028 $40"
}

test "a plan with no saving has a list, and a card that advises buying nothing has none" {
  notes = [project("2027-04-05", "2027-04-05")]
  tab = open_with(firm_of("Ivy", [], [], notes, since: "2027-03-01"), "/people/1")
  tab.click(opener)
  expect card(tab, "tbody tr") == ["Day pass Apr 5, 2027 $40"]
  expect not open_ana([]).is_visible(opener)
  expect not open_ana([leaving("2027-04-14")]).is_visible(opener)
  expect not open_with(
    firm_of("Jo", [], [seat], [project("2027-05-03", "2027-05-03")], since: "2027-03-01"),
    "/renewals",
  ).is_visible(opener)
}
