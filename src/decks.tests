import test_tabs { css }
import server/scenarios
import ./account { joined }
import ./main { play }
import ./team { details }

test "a builder starts a deck, once its size makes sense" with scenarios, test_tabs {
  play(() => {
    tab = joined("bea").open_tab("/")
    expect tab.is_visible("No decks yet")
    tab.click("Start a deck")
    tab.type("Name", "Alder Street")
    tab.type("Width, along the house", "240")
    tab.type("Depth, out from it", "12' 6")
    tab.click("Start")
    expect tab.is_visible("Enter a width from 4' to 60'.")
    tab.type("Width, along the house", "20")
    tab.click("Start")
    expect tab.texts(css(".deck-cards p")) == [`20' × 12' 6"`]
  })
}

test "the list has only one's own decks, newest first, a page at a time" with scenarios {
  play(() => {
    (bea, sam) = (joined("bea"), joined("sam"))
    for number in 1..=14 {
      _ = bea.send(Server.decks.start(details("{number}", 20, 12), none))
    }

    first = bea.send(Server.decks.list(none))
    expect first.decks.size == 12 and first.decks[0].name == "14"
    expect bea.send(Server.decks.list(first.next)).decks.map(it => copy it.name) == ["2", "1"]
    expect sam.send(Server.decks.list(none)).decks.is_empty()
  })
}
