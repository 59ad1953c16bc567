// The Prices tab.
import test_tabs { BrowserTab, css, wait }
import server/scenarios
import ../../share/lengths { foot }
import ../../share/plan { Boards, porch }
import ../../share/prices { BoardKind, Listing, PriceList, cedar, porch_prices }
import ../main { play }
import ../team { new_team, porch_team }

test "the builder fills in the list, and the others read it" with scenarios, test_tabs {
  play(() => {
    team = new_team()
    tab = team.open_prices(team.builder)
    labels = [
      "Price of 12' cedar", "12' cedar on hand", "Joists, per foot", "A box of screws",
      "Screws in a box", "Spares", "Tax",
    ]
    expect labels.map(it => tab.value(it)) == ["", "0", "", "", "350", "0%", "0%"]
    expect tab.is_disabled("Save prices")
    for i, text in ["18.5", "4", "$1.25", "32.99", "350", "10", "8.25%"] {
      tab.type(labels[i], text)
    }

    tab.click("Plan")
    tab.click("Your decks")  // It asks first, and a test's tab says no.
    tab.click("Prices")
    tab.click("Save prices")
    expect team.deck().prices == porch_prices() and not tab.is_visible("Unsaved draft")

    other = team.open_prices(team.homeowner)
    expect labels.map(it => other.value(it))
      == ["$18.50", "4", "$1.25", "$32.99", "350", "10%", "8.25%"]
    expect labels.all(it => other.attribute(it, "readonly") is not none)
    expect not other.is_visible("Save prices")
  })
}

test "each wood and width has its own prices, even in an unusual length" with scenarios, test_tabs {
  play(() => {
    team = new_team()
    team.save_boards(Boards { stock: [22 * foot] })
    tab = team.open_prices(team.builder)
    tab.type("Price of 22' cedar", "40")
    tab.type("Wood", "ipe")
    expect tab.value("Price of 22' ipe") == ""
    tab.type("Width", "wide")
    tab.type("8' ipe on hand", "3")
    tab.click("Save prices")
    ipe = BoardKind { wood: :ipe, width: :wide, length: 8 * foot }
    expect team.deck().prices.boards == [cedar(22, 40_00), Listing { kind: ipe, on_hand: 3 }]
  })
}

test "a bad value is refused by name, and stays as it was typed" with scenarios, test_tabs {
  play(() => {
    team = new_team()
    team.save_prices(porch_prices())
    tab = team.open_prices(team.builder)
    for (label, text, refusal) in [
      ("Price of 12' cedar", "$18.505", `The price of 12' cedar, 5½" wide, must be`),
      ("Joists, per foot", "$-1", "The joists' price per foot must be"),
      ("A box of screws", "$10,000", "The price of a box of screws must be"),
      ("Spares", "26%", "Spares must be"),
      ("Screws in a box", "0", "Screws in a box must be"),
    ] {
      tab.type(label, text)
      tab.click("Save prices")
      expect tab.has_text(css("body"), refusal) and tab.value(label) == text
      expect team.deck().prices == porch_prices()
      tab.click("Discard")
      expect tab.value(label) != text
    }
  })
}

test "a draft that's overtaken from another screen is kept or dropped" with scenarios, test_tabs {
  play(() => {
    team = new_team()
    tab = team.open_prices(team.builder)

    // This changes nothing, so the screen follows the other one.
    tab.type("Tax", "0.0")
    expect tab.value("Tax") == "0.0"
    team.save_prices(PriceList { tax: 1_000 })
    wait(5s)
    expect tab.value("Tax") == "1%" and not tab.is_visible("Keep mine")

    tab.type("Tax", "5")
    team.save_prices(porch_prices())
    wait(5s)
    expect tab.value("Tax") == "5" and tab.is_disabled("Save prices")
    if each(true, false) {
      tab.click("Keep mine")
      tab.click("Save prices")
      expect team.deck().prices == PriceList { tax: 5_000 }
    } else {
      tab.click("Use those")
      expect tab.value("Tax") == "8.25%" and not tab.is_visible("Unsaved draft")
    }
  })
}

test "what's typed while a list is on its way is kept, and can be saved" with scenarios, test_tabs {
  play(() => {
    team = new_team()
    tab = team.open_prices(team.builder)
    tab.type("Spares", "5")
    tab.set_network(each(:late_request(5s), :lost_reply(1)))
    tab.click("Save prices")
    spares = each(0, 7)
    tab.type("Spares", "{spares}")
    wait(20s)
    expect team.deck().prices.spares == 5 and tab.value("Spares") == "{spares}"
    tab.click("Save prices")
    expect team.deck().prices.spares == spares
  })
}

fn marked(tab: BrowserTab) -> List<Text> { tab.texts(css(".price-list td:has(.badge)")) }

test "the lengths available are marked, in the plan's wood and width alone"
    with scenarios, test_tabs {
  play(() => {
    team = porch_team()
    tab = team.open_prices(team.builder)
    expect marked(tab) == ["Available 12'"]
    tab.type("Wood", "ipe")
    expect marked(tab).is_empty()
    tab.type("Wood", "cedar")
    tab.type("Width", "wide")
    expect marked(tab).is_empty()

    team.save_boards(Boards { ..porch().boards, width: :wide, stock: [8 * foot, 22 * foot] })
    wait(5s)
    expect marked(tab) == ["Available 8'", "Available 22'"]
    expect marked(team.open_prices(team.homeowner)) == marked(tab)
  })
}

fn lengths_shown(tab: BrowserTab) -> Text { tab.texts(css(".price-list td:first-child")).join(" ") }

test "a length that's taken away keeps its row until the tab is next opened"
    with scenarios, test_tabs {
  play(() => {
    team = porch_team()
    team.save_boards(Boards { stock: [12 * foot, 22 * foot] })
    tab = team.open_prices(team.builder)
    expect lengths_shown(tab) == "6' 8' 10' Available 12' 14' 16' 18' 20' Available 22' 24'"
    team.save_boards(porch().boards)
    wait(5s)
    expect lengths_shown(tab) == "6' 8' 10' Available 12' 14' 16' 18' 20' 22' 24'"
    tab.click("Plan")
    tab.click("Prices")
    expect lengths_shown(tab) == "6' 8' 10' Available 12' 14' 16' 18' 20' 24'"
  })
}

// Presses each key wherever the cursor is, which `type` wouldn't do.
fn key_in(tab: BrowserTab, text: Str) {
  for key in text.chars { tab.press("{key}") }
}

test "a price that's half typed when the plan's wood changes stays with its own wood"
    with scenarios, test_tabs {
  play(() => {
    team = porch_team()
    tab = team.open_prices(team.builder)
    tab.type("Price of 12' cedar", "1")
    team.save_boards(Boards { ..porch().boards, wood: :ipe })
    wait(5s)
    key_in(tab, "9.25")
    tab.press("enter")
    expect team.deck().prices == PriceList { ..porch_prices(), boards: [cedar(12, 19_25, 4)] }
    expect tab.value("Wood") == "cedar" and marked(tab).is_empty()
    expect tab.is_visible(`The plan uses 5½" ipe.`)

    hana = team.open(team.homeowner)
    expect hana.texts(css(".total")) == ["There's no total yet. Missing price: 12' ipe."]
    team.save_boards(porch().boards)
    wait(5s)
    expect hana.texts(css(".total")) == ["Total, with tax: $456.53"]
    expect marked(tab) == ["Available 12'"] and not tab.has_text(css("body"), "The plan uses")
  })
}

test "a new width leaves the cursor in its own price, and the tab next opens on the plan's"
    with scenarios, test_tabs {
  play(() => {
    team = porch_team()
    tab = team.open_prices(team.builder)
    tab.focus("Price of 12' cedar")
    team.save_boards(Boards { ..porch().boards, width: :wide })
    wait(5s)
    tab.press("ctrl+a")
    key_in(tab, "19.25")
    tab.click("Save prices")
    expect team.deck().prices.boards == [cedar(12, 19_25, 4)]
    expect tab.is_visible(`The plan uses 7¼" cedar.`)

    hana = team.open_prices(team.homeowner)
    expect (hana.value("Wood"), hana.value("Width")) == ("cedar", "wide")
    expect hana.value("Price of 12' cedar") == "" and marked(hana) == ["Available 12'"]
  })
}
