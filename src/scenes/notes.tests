// The Notes and history tab.
import test_tabs { BrowserTab, becomes_true, css, wait }
import server/scenarios
import ../main { play }
import ../team { details, new_team, porch_team }
import ./controls { note_box, post_note }

test "a note reaches the others, among the changes" with scenarios, test_tabs {
  play(() => {
    team = new_team()
    team.draw()
    team.approve()
    team.save_joists([48])
    (hana, fred) = (team.open(team.homeowner), team.open(team.framer))
    hana.click("Notes and history")
    fred.click("Notes and history")
    post_note(hana, "Where did the joists go?")
    expect hana.value(note_box) == ""
    expect becomes_true(5s, () => fred.is_visible("Where did the joists go?"))
    expect fred.texts(css(".summary"))[..5] == [
      "Hana wrote",
      "Fred saved the frame, with 1 joist",
      "Hana approved the plan, covering no price",
      "Fin saved the boards, with 9 joints",
      "Fred saved the frame, with 9 joists",
    ]
    expect fred.texts(css(".history .badge")) == ["Approval canceled", "Approved"]
  })
}

test "taking back, resizing, leaving and removing each have their own words"
    with scenarios, test_tabs {
  play(() => {
    team = porch_team()
    team.approve()
    team.withdraw()
    team.change_details(details("Porch", 12, 10))
    team.leave(team.framer)
    team.remove(:finisher)
    tab = team.open_history(team.builder)
    expect tab.texts(css(".summary"))[..5] == [
      "Bea removed the finisher",
      "Fred left, and is no longer the framer",
      "Bea resized the deck to 12' × 10'",
      "Hana took back the approval",
      "Hana approved the plan at $444.36",
    ]
    expect tab.texts(css(".history .badge")) == ["Approved"]
  })
}

test "older entries are a page away" with scenarios, test_tabs {
  play(() => {
    team = new_team()
    for number in 1..=31 { team.add_note(team.builder, "Note {number}") }

    tab = team.open_history(team.builder)
    expect tab.count(css(".note")) == 30
    tab.click("Older")
    expect tab.texts(css(".note")) == ["Note 1"] and tab.is_visible("Bea started the deck")
  })
}

test "a half-written note is still there after a look at the plan" with scenarios, test_tabs {
  play(() => {
    team = new_team()
    tab = team.open(team.homeowner)
    tab.click("Notes and history")
    tab.type(note_box, "Could we move the joint in row")
    tab.click("Plan")
    expect not tab.is_visible("Post note")
    tab.click("Notes and history")
    expect tab.value(note_box) == "Could we move the joint in row"
  })
}

type Detour = plan | cut_list | people | reload | link_and_back

fn go_and_return(tab: BrowserTab, detour: Detour) {
  match detour {
    :plan => tab.click("Plan")
    :cut_list => tab.click("Cut list")
    :people => tab.click("People")
    :reload => tab.reload()
    :link_and_back => {
      tab.click("Boards over Joists")
      tab.back()
    }
  }

  tab.click("Notes and history")
}

test "a note stays in its box until it's posted, wherever its writer goes, and no longer"
    with scenarios, test_tabs {
  detour = Detour.all[each(0..5)]
  play(() => {
    team = new_team()
    tab = team.open(team.homeowner)
    tab.click("Notes and history")
    tab.type(note_box, "Row 3, please.")
    go_and_return(tab, detour)
    expect tab.value(note_box) == "Row 3, please."
    tab.click("Post note")
    go_and_return(tab, detour)
    expect tab.value(note_box) == "" and tab.texts(css(".note")) == ["Row 3, please."]
  })
}

test "a slow post takes only its own note out of the box" with scenarios, test_tabs {
  (looks_away, types_more) = (each(false, true), each(false, true))
  play(() => {
    team = new_team()
    tab = team.open(team.homeowner)
    tab.click("Notes and history")
    tab.type(note_box, "Row 3, please.")
    tab.set_network(:late_request(5s))
    tab.click("Post note")
    if looks_away { go_and_return(tab, :plan) }
    if types_more { tab.type(note_box, "And row 4.") }
    wait(20s)
    expect tab.value(note_box) == if types_more { "And row 4." } else { "" }
    expect tab.texts(css(".note")) == ["Row 3, please."]
  })
}
