// Copying prices from Alder Street to Porch.
import test_tabs { BrowserTab, css, wait }
import server/scenarios { TestClient }
import ../../share/prices { PriceList, alder_prices, cedar }
import ../main { play }
import ../team { Team, start_deck, two_decks }

const usual = "Bea saved the price list"
const from_alder = "Bea saved the price list, starting from Alder Street"

fn copy_from(tab: BrowserTab, choice: Str = "Alder Street 20' × 4'") {
  tab.click("Copy prices from…")
  tab.click(choice)
}

fn summaries(team: Team, reader: TestClient) -> List<Text> {
  team.open_history(reader).texts(css(".history .summary"))
}

fn last_line(team: Team) -> Text { summaries(team, team.builder)[0] }

// What the Cut list tab has for `selector`.
fn on_cut_list(tab: BrowserTab, selector: Str) -> List<Text> {
  tab.click("Cut list")
  found = tab.texts(css(selector))
  tab.click("Prices")
  found
}

fn total(tab: BrowserTab) -> Text { on_cut_list(tab, ".bill dd")[2] }

test "a copy fills the draft, and takes effect when it's saved" with scenarios, test_tabs {
  set_time_limit(2m)
  play(() => {
    (porch, alder) = two_decks()
    (before, alder_before, alder_lines) =
      (porch.deck(), alder.deck(), summaries(alder, alder.builder))
    tab = porch.open_prices(porch.builder)
    copy_from(tab)
    labels = [
      "Price of 8' cedar", "8' cedar on hand", "Price of 12' cedar", "12' cedar on hand",
      "Joists, per foot", "A box of screws", "Screws in a box", "Spares", "Tax",
    ]
    expect labels.map(it => tab.value(it))
      == ["", "3", "$17.00", "4", "$1.10", "$9.50", "100", "5%", "6%"]
    tab.type("Wood", "ipe")
    expect (tab.value("Price of 16' ipe"), tab.value("16' ipe on hand")) == ("$80.00", "0")
    expect total(tab) == "$444.36" and porch.deck() == before

    tab.click("Save prices")
    expect on_cut_list(tab, ".purchase-table td:is(:nth-child(3), :nth-child(5))")
      == ["14", "$238.00", "10", "$88.00", "4", "$38.00"]
    expect on_cut_list(tab, ".bill dd") == ["$364.00", "$21.84", "$385.84"]
    for reader in porch.everyone() { expect summaries(porch, reader)[0] == from_alder }

    expect porch.deck().standing == before.standing
    expect alder.deck() == alder_before and summaries(alder, alder.builder) == alder_lines
  })
}

test "an edited copy's line names the deck, and the next save's doesn't" with scenarios, test_tabs {
  play(() => {
    (porch, _) = two_decks()
    tab = porch.open_prices(porch.builder)
    copy_from(tab)
    tab.type("Tax", "7%")
    tab.click("Save prices")
    expect total(tab) == "$389.48" and last_line(porch) == from_alder
    tab.type("Tax", "6%")
    tab.click("Save prices")
    expect summaries(porch, porch.builder)[..2] == [usual, from_alder]
  })
}

test "a copy that's discarded is forgotten" with scenarios, test_tabs {
  play(() => {
    (porch, _) = two_decks()
    tab = porch.open_prices(porch.builder)
    copy_from(tab)
    tab.click("Discard")
    tab.type("Price of 12' cedar", "18")
    tab.click("Save prices")
    expect porch.deck().prices.boards == [cedar(8, 12_00, 3), cedar(12, 18_00, 4)]
    expect last_line(porch) == usual
  })
}

test "a copy keeps or cancels an approval as a typed list does" with scenarios, test_tabs {
  play(() => {
    (porch, alder) = two_decks()
    porch.approve()
    tab = porch.open_prices(porch.builder)
    copy_from(tab)
    tab.click("Save prices")
    expect porch.deck().approved_total == 444_36

    var dearer = alder_prices()
    dearer.boards[0].price = 25_00
    alder.save_prices(dearer)
    wait(5s)
    expect total(tab) == "$385.84"
    copy_from(tab)
    tab.click("Save prices")
    expect tab.is_visible("Hana approved $444.36, and these prices make it $504.56.")
    expect porch.is_approved()
    tab.click("Save anyway")
    tab.click("Notes and history")
    expect not porch.is_approved() and last_line(porch) == from_alder
    expect tab.has_text(css(".history li:nth-child(1)"), "Approval canceled")
  })
}

test "copying again saves nothing, and the line outlasts its deck" with scenarios, test_tabs {
  play(() => {
    (porch, alder) = two_decks()
    tab = porch.open_prices(porch.builder)
    copy_from(tab)
    tab.click("Save prices")
    saved = (porch.deck().prices, summaries(porch, porch.builder))
    expect saved.1[0] == from_alder

    copy_from(tab)
    expect tab.is_disabled("Save prices") and not tab.is_visible("Unsaved draft")
    alder.rename("Birch Lane")
    expect (porch.deck().prices, summaries(porch, porch.builder)) == saved
    alder.delete()
    expect (porch.deck().prices, summaries(porch, porch.builder)) == saved
  })
}

test "a typed count stays, and a deck that's deleted before the save isn't named"
    with scenarios, test_tabs {
  play(() => {
    (porch, alder) = two_decks()
    tab = porch.open_prices(porch.builder)
    tab.type("12' cedar on hand", "6")
    copy_from(tab)
    expect tab.value("12' cedar on hand") == "6"
    alder.delete()
    wait(5s)
    tab.click("Save prices")
    expect on_cut_list(tab, ".stats dd")[1] == "12" and last_line(porch) == usual
    expect porch.deck().prices.tax == 6_000
  })
}

test "only a builder is offered decks, and only their own" with scenarios, test_tabs {
  play(() => {
    (porch, _) = two_decks()
    for i in 0..13 { _ = start_deck(porch.builder, "Deck {i}", 10, 6) }

    freds = porch.another_deck(porch.framer, "Fred's", 12, 8)
    freds.seat(porch.builder, :framer)

    tab = porch.open_prices(porch.builder)
    tab.click("Copy prices from…")
    expect tab.texts(css(".sources li"))
      == List.filled_by(13, i => "Deck {12 - i} 10' × 6'") + ["Alder Street 20' × 4'"]
    for person in [copy porch.framer, copy porch.finisher, copy porch.homeowner] {
      other = porch.open_prices(person)
      expect other.is_visible("Deck boards") and not other.is_visible("Copy prices from…")
    }

    fred = freds.open_prices(freds.builder)
    fred.click("Copy prices from…")
    expect fred.has_text(css("dialog"), "There's no deck to copy from")
  })
}

test "the line names the last deck copied, by its name at the save" with scenarios, test_tabs {
  play(() => {
    (porch, _) = two_decks()
    elm = porch.another_deck(porch.builder, "Elm", 10, 6)
    elm.save_prices(PriceList { boards: [cedar(22, 40_00, 9)] })
    tab = porch.open_prices(porch.builder)
    copy_from(tab)
    copy_from(tab, "Elm 10' × 6'")
    expect tab.value("Price of 22' cedar") == "$40.00"  // It isn't one of the usual lengths.

    elm.rename("Oak")
    elm.save_prices(alder_prices())
    wait(5s)
    tab.click("Save prices")
    expect porch.deck().prices
      == PriceList { boards: [cedar(8, none, 3), cedar(12, none, 4), cedar(22, 40_00)] }
    expect last_line(porch) == "Bea saved the price list, starting from Oak"
  })
}

test "a copy that changes nothing is remembered until it's discarded" with scenarios, test_tabs {
  play(() => {
    (porch, alder) = two_decks()
    alder.save_prices(porch.deck().prices)
    tab = porch.open_prices(porch.builder)
    copy_from(tab)
    is_discarded = each(true, false)
    if is_discarded { tab.click("Discard") }
    tab.type("Tax", "7%")
    tab.click("Save prices")
    expect last_line(porch) == if is_discarded { usual } else { from_alder }
  })
}

test "what's typed while a copy is being saved gets the usual line" with scenarios, test_tabs {
  play(() => {
    (porch, _) = two_decks()
    tab = porch.open_prices(porch.builder)
    copy_from(tab)
    tab.set_network(each(:late_request(5s), :lost_reply(1)))
    tab.click("Save prices")
    expect tab.is_disabled("Copy prices from…")
    tab.type("Tax", "7%")
    wait(20s)
    tab.set_network(:ok)
    tab.click("Save prices")
    expect summaries(porch, porch.builder)[..3] == [usual, from_alder, usual]
  })
}

test "a copy that's overtaken from another screen waits, as a typed list does"
    with scenarios, test_tabs {
  play(() => {
    (porch, _) = two_decks()
    tab = porch.open_prices(porch.builder)
    copy_from(tab)
    porch.save_prices(PriceList { tax: 1_000 })
    wait(5s)
    copy_from(tab)
    expect tab.is_disabled("Save prices")
    tab.click("Keep mine")
    tab.click("Save prices")
    expect total(tab) == "$385.84" and last_line(porch) == from_alder
  })
}

test "a choice that's canceled, or whose deck has just gone, leaves the draft alone"
    with scenarios, test_tabs {
  play(() => {
    (porch, alder) = two_decks()
    tab = porch.open_prices(porch.builder)
    tab.click("Copy prices from…")
    tab.set_network(:late_request(5s), only: alder.id)
    tab.click("Alder Street 20' × 4'")
    is_canceled = each(true, false)
    if is_canceled { tab.click("Cancel") } else { alder.delete() }
    wait(6s)
    expect tab.has_text(css("body"), "That deck has been deleted") == not is_canceled
    expect not tab.is_visible("Unsaved draft")
  })
}
