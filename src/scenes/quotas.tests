// What someone sees at a day's limit. Their work stays on the screen, to be sent later.
import test_tabs { css, wait }
import server/scenarios { move_clock }
import ../../share/plan { Frame }
import ../../share/prices { porch_prices }
import ../account { joined }
import ../layers
import ../main { play }
import ../quotas {
  change_joists, make_changes, no_more_changes, no_more_decks, no_more_notes, post_notes,
  start_decks, until_midnight,
}
import ../team { new_team }
import ./controls { add_joist, joists_listed, note_box, post_note }

test "the 51st deck stays in its form until the next day" with scenarios, test_tabs {
  play(() => {
    ann = joined("Ann")
    start_decks(ann, 50)
    tab = ann.open_tab("/")
    tab.click("Start a deck")
    tab.type("Name", "Ash Lane")
    tab.type("Width, along the house", "20")
    tab.type("Depth, out from it", "12")
    tab.click("Start")
    expect tab.is_visible(no_more_decks) and tab.value("Name") == "Ash Lane"

    move_clock(until_midnight())
    tab.click("Start")
    expect tab.has_text(css("hgroup"), "Ash Lane")
  })
}

test "the 201st note is refused on any deck, and stays in its box" with scenarios, test_tabs {
  play(() => {
    team = new_team()
    team.draw()
    other = team.another_deck(team.homeowner, "Elm Street", 12, 8)
    post_notes(team.homeowner, team.id, 120)
    post_notes(team.homeowner, other.id, 80)
    for deck in [copy team, copy other] {
      tab = deck.open_history(team.homeowner)
      post_note(tab, "Row 3, please.")
      expect tab.is_visible(no_more_notes) and tab.value(note_box) == "Row 3, please."
      expect deck.lines(team.homeowner)[0].what == :note("Hello")
    }

    team.approve()
    expect team.is_approved()
    post_notes(team.framer, team.id, 1)
  })
}

test "a blank note costs nothing, and nor does a repeat after a lost reply"
    with scenarios, test_tabs {
  play(() => {
    team = new_team()
    post_notes(team.homeowner, team.id, 199)
    tab = team.open_history(team.homeowner)
    blank = team.homeowner.new_request(
      "POST",
      "/_calls/history/add_note",
      "\{\"id\": \"{team.id}\", \"text\": \" \"}",
    )
    expect blank.send().contains("Write a note of up to 1,000 characters.")

    tab.set_network(:lost_reply(1))
    post_note(tab, "The last one.")
    wait(20s)
    expect tab.value(note_box) == "" and not tab.is_visible(no_more_notes)
    expect tab.texts(css(".note"))[..2] == ["The last one.", "Hello"]

    post_note(tab, "One more.")
    expect tab.is_visible(no_more_notes)
    expect blank.send().contains("Write a note of up to 1,000 characters.")
  })
}

test "the 2,001st change is still a draft, which saves the next day" with scenarios, test_tabs {
  set_time_limit(3m)
  play(() => {
    team = new_team()
    team.draw()
    move_clock(until_midnight())
    change_joists(team.framer, team.id, 2_000)
    team.approve()
    (approved, tab) = (team.deck(), team.open(team.framer))
    add_joist(tab, "36")
    drafted = joists_listed(tab)
    tab.click("Save")
    tab.click("Save anyway")
    expect tab.has_text(css("body"), no_more_changes)
    expect tab.is_visible("Unsaved draft") and joists_listed(tab) == drafted

    frame = copy approved.plan.frame
    team.framer.send(Server.layers.save_frame(team.id, frame, frame))
    expect team.framer.send(Server.layers.save_frame(team.id, Frame {}, frame)) fails e
      and e.message.contains("saved from another screen")
    expect team.deck() == approved

    move_clock(until_midnight())
    tab.click("Save")
    tab.click("Save anyway")
    expect team.deck().plan.frame.joists.size == 10 and not team.is_approved()
    expect not tab.is_visible("Unsaved draft") and not tab.has_text(css("body"), no_more_changes)
  })
}

test "a price list counts as a change, and stays on the screen if it's one too many"
    with scenarios, test_tabs {
  set_time_limit(3m)
  play(() => {
    team = new_team()
    make_changes(team.builder, 1_999)
    team.save_prices(porch_prices())
    lines = team.lines(team.builder)
    tab = team.open_prices(team.builder)
    tab.type("Tax", "5")
    tab.click("Save prices")
    expect tab.has_text(css("body"), no_more_changes) and tab.value("Tax") == "5"
    expect team.deck().prices == porch_prices()

    team.save_prices(porch_prices())
    expect team.lines(team.builder) == lines

    move_clock(until_midnight())
    tab.click("Save prices")
    expect team.deck().prices.tax == 5_000
  })
}
