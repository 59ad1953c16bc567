import test_tabs { css }
import server/scenarios { stored_rows }
import ./account { joined }
import ./main { play }
import ./team { details, new_team, start_deck }

test "a builder starts a deck, once its size makes sense" with scenarios, test_tabs {
  play(() => {
    tab = joined("bea").open_tab("/")
    expect tab.is_visible("No decks yet")
    tab.click("Start a deck")
    tab.type("Name", "Alder Street")
    tab.type("Width, along the house", "240")
    tab.type("Depth, out from it", "12' 6")
    tab.click("Start")
    expect tab.is_visible("Enter a width from 4' to 60'.")
    tab.type("Width, along the house", "20")
    tab.type("Your part", "finisher")
    tab.click("Start")
    expect tab.is_visible(`20' × 12' 6" · Revision 1 · You're the finisher`)
    tab.click("Boards over Joists")
    expect tab.texts(css(".deck-cards p")) == [`20' × 12' 6" · Finisher`]
  })
}

test "the list has only one's own decks, newest first, a page at a time" with scenarios {
  play(() => {
    (bea, sam) = (joined("bea"), joined("sam"))
    for number in 1..=14 { _ = start_deck(bea, "{number}", 20, 12) }

    first = bea.send(Server.decks.list(none))
    expect first.decks.size == 12 and first.decks[0].name == "14"
    expect bea.send(Server.decks.list(first.next)).decks.map(it => copy it.name) == ["2", "1"]
    expect sam.send(Server.decks.list(none)).decks.is_empty()
  })
}

test "a new size cancels the approval, and a new name doesn't" with scenarios {
  play(() => {
    team = new_team()
    team.draw()
    team.approve()
    team.rename("Elm Street")
    expect team.is_approved() and team.deck().details == details("Elm Street", 20, 4)

    team.change_details(details("Elm Street", 19, 4))
    expect not team.is_approved()
    expect team.deck().plan.pieces_in(1).map(it => it.length() / 192) == [4, 15]
  })
}

test "a deck can't shrink past someone's work" with scenarios {
  play(() => {
    team = new_team(depth_feet: 5)
    team.save_joists([216])
    team.save_joints([(11, 216)])
    was = team.deck().details
    expect team.change_details(details("Alder", 18, 5)) fails e
      and e.message == `The joist at 216" wouldn't be inside the rim joists.`
    expect team.change_details(details("Alder", 20, 4)) fails e
      and e.message == "There would be a joint in row 11, which is off the deck."
    expect team.deck().details == was
  })
}

test "only the builder changes or deletes a deck, and its history goes with it" with scenarios {
  play(() => {
    team = new_team()
    team.add_note(team.homeowner, "Lovely.")
    renaming = Server.decks.update(team.id, Edit.of(team.deck().details, details("Mine", 20, 4)))
    deleting = Server.decks.delete(team.id, Seen.of(team.deck().standing))
    for person in [copy team.framer, copy team.finisher, copy team.homeowner] {
      expect person.send(renaming) fails e and e.kind is :forbidden
      expect person.send(deleting) fails e and e.kind is :forbidden
    }

    expect stored_rows("events").size == 5
    team.builder.send(deleting)
    expect team.framer.send(Server.decks.list(none)).decks.is_empty()
    expect stored_rows("events").is_empty()
  })
}

test "the builder resizes a deck from its screen, and then deletes it" with scenarios, test_tabs {
  play(() => {
    team = new_team()
    team.draw()
    expect not team.open(team.framer).is_visible("Edit deck")
    tab = team.open(team.builder)
    tab.click("Edit deck")
    tab.type("Width, along the house", "17")
    tab.click("Save changes")
    expect tab.is_visible(`The joist at 216" wouldn't be inside the rim joists.`)
    tab.type("Width, along the house", `19' 6 1/2"`)
    tab.click("Save changes")
    expect tab.has_text(css("hgroup"), `19' 6½" × 4' · Revision 4`)

    tab.click("Edit deck")
    tab.click("Delete deck")
    tab.click("Delete")
    expect tab.is_visible("No decks yet")
  })
}
