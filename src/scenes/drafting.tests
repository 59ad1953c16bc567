// Every short run of changes to a draft, around a save.
import test_tabs { wait }
import server/scenarios
import ../../share/lengths { show_inches }
import ../main { play }
import ../team { Team, new_team }
import ./framing { add_joist, joists_listed }

fn joists_saved(team: Team) -> Text {
  team.deck().plan.frame.joists.map(joist => show_inches(joist.at)).join(" ")
}

test "the end of a save never changes what's on the screen, which can then be saved"
    with scenarios, test_tabs {
  set_time_limit(2m)
  buttons = ["Add", "Remove joist", "Undo", "Redo", "Discard"]
  presses = [buttons[each(0..5)], buttons[each(0..5)]]
  play(() => {
    team = new_team()
    team.save_joists([24])
    tab = team.open(team.framer)
    add_joist(tab, "48")
    tab.set_network(each(:late_request(5s), :lost_reply(1)))
    tab.click("Save")
    for i, button in presses {
      if button == "Add" {
        add_joist(tab, "{96 + 24 * i}")
      } else if tab.is_visible(button) and not tab.is_disabled(button) {
        tab.click(button)
      }
    }

    made = joists_listed(tab)
    wait(20s)
    expect joists_saved(team) == `24" 48"` and joists_listed(tab) == made
    expect tab.is_visible("Unsaved draft") == (made != `24" 48"`)
    if made != `24" 48"` { tab.click("Save") }
    expect joists_saved(team) == made
  })
}
