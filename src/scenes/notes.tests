// The Notes and history tab.
import test_tabs { becomes_true, css }
import server/scenarios
import ../history
import ../main { play }
import ../team { new_team }

test "a note reaches the others, among the changes" with scenarios, test_tabs {
  play(() => {
    team = new_team()
    team.draw()
    team.approve()
    team.save_joists([48])
    (hana, fred) = (team.open(team.homeowner), team.open(team.framer))
    hana.click("Notes and history")
    fred.click("Notes and history")
    hana.type("A note for everyone on this deck", "Where did the joists go?")
    hana.click("Post note")
    expect hana.value("A note for everyone on this deck") == ""
    expect becomes_true(5s, () => fred.is_visible("Where did the joists go?"))
    expect fred.texts(css(".summary"))[..5] == [
      "Hana wrote",
      "Fred saved the frame, with 1 joist",
      "Hana approved the plan",
      "Fin saved the boards, with 9 joints",
      "Fred saved the frame, with 9 joists",
    ]
    expect fred.texts(css(".history .badge")) == ["Approval canceled", "Approved"]
  })
}

test "older entries are a page away" with scenarios, test_tabs {
  play(() => {
    team = new_team()
    for number in 1..=31 {
      team.builder.send(Server.history.add_note(team.id, "Note {number}"))
    }

    tab = team.open(team.builder)
    tab.click("Notes and history")
    expect tab.count(css(".note")) == 30
    tab.click("Older")
    expect tab.texts(css(".note")) == ["Note 1"] and tab.is_visible("Bea started the deck")
  })
}

test "a half-written note is still there after a look at the plan" with scenarios, test_tabs {
  play(() => {
    team = new_team()
    tab = team.open(team.homeowner)
    tab.click("Notes and history")
    tab.type("A note for everyone on this deck", "Could we move the joint in row")
    tab.click("Plan")
    tab.click("Notes and history")
    expect tab.value("A note for everyone on this deck") == "Could we move the joint in row"
  })
}
