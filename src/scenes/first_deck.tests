// The example in README.md, step by step, in one browser. Change the two together.
import test_tabs { BrowserTab, css, open_tab }
import server/scenarios
import ../account { join_by_form }
import ../main { play }

// Whoever was there signs out, and the next person follows their link.
fn hand_over(tab: BrowserTab, name: Str, part: Str, path: Str) {
  tab.click("Sign out")
  tab.visit(path)
  join_by_form(tab, name)
  tab.click("Join as the {part}")
}

test "four new people take Porch from nothing to an approved total and its cut list"
    with scenarios, test_tabs {
  set_time_limit(2m)
  play(() => {
    tab = open_tab("/")
    join_by_form(tab, "Bea")
    tab.click("Start a deck")
    tab.type("Name", "Porch")
    tab.type("Width, along the house", "12")
    tab.type("Depth, out from it", "8")
    tab.click("Start")

    var paths = List<Text>()
    for part in ["framer", "finisher", "homeowner"] {
      tab.click("Invite a {part}")
      paths.push("/join/{tab.value("Link for the {part}").cut_last('/').1 else ""}")
    }

    tab.click("Prices")
    tab.type("Price of 12' cedar", "18.50")
    tab.type("12' cedar on hand", "4")
    tab.type("Joists, per foot", "1.25")
    tab.type("A box of screws", "32.99")
    tab.type("Spares", "10")
    tab.type("Tax", "8.25")
    tab.click("Save prices")

    hand_over(tab, "Fred", "framer", paths[0])
    tab.click("Space joists evenly")
    tab.click("Save")
    expect tab.is_visible("8 joists")

    hand_over(tab, "Fin", "finisher", paths[1])
    for length in ["8'", "16'"] { tab.click(css(".chips button", text: length)) }
    tab.click("Save")

    hand_over(tab, "Hana", "homeowner", paths[2])
    expect tab.texts(css(".total")) == ["Total, with tax: $444.36"]
    tab.click("Approve this plan")
    tab.click("Cut list")
    expect tab.texts(css(".purchase-table tbody tr")) == [
      "Deck boards 17 cut, 2 spares, 4 on hand 12' 15 $18.50 $277.50",
      "Joists, with both rims 8' 10 $10.00 $100.00",
      "Screws, in boxes of 350 340 needed 1 $32.99 $32.99",
    ]
    expect tab.texts(css(".bill dd")) == ["$410.49", "$33.87", "$444.36"]
    expect tab.is_visible("Hana approved $444.36.")
  })
}
