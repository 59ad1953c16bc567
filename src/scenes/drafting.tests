// Every short run of changes to a draft, among saves from this screen and from another.
import test_tabs { wait }
import server/scenarios
import ../../share/lengths { inch, show_inches }
import ../main { play }
import ../team { Team, new_team }
import ./controls { add_joist, joists_listed }

fn joists_saved(team: Team) -> Text {
  team.deck().plan.frame.joists.map(joist => show_inches(joist.at)).join(" ")
}

test "the end of a save never changes what's on the screen, which can then be saved"
    with scenarios, test_tabs {
  set_time_limit(2m)
  buttons = ["Add", "Remove joist", "Undo", "Redo", "Discard"]
  presses = [buttons[each(0..5)], buttons[each(0..5)]]
  play(() => {
    team = new_team()
    team.save_joists([24])
    tab = team.open(team.framer)
    add_joist(tab, "48")
    tab.set_network(each(:late_request(5s), :lost_reply(1)))
    tab.click("Save")
    for i, button in presses {
      if button == "Add" {
        add_joist(tab, "{96 + 24 * i}")
      } else if tab.is_visible(button) and not tab.is_disabled(button) {
        tab.click(button)
      }
    }

    made = joists_listed(tab)
    wait(20s)
    expect joists_saved(team) == `24" 48"` and joists_listed(tab) == made
    expect tab.is_visible("Unsaved draft") == (made != `24" 48"`)
    if made != `24" 48"` { tab.click("Save") }
    expect joists_saved(team) == made
  })
}

type Step = add_here | undo_here | add_there | undo_there

test "a screen keeps its unsaved work, and otherwise follows what's saved from another"
    with scenarios, test_tabs {
  set_time_limit(2m)
  steps = [Step.all[each(0..4)], Step.all[each(0..4)], Step.all[each(0..4)]]
  play(() => {
    team = new_team()
    team.save_joists([24, 48])
    tab = team.open(team.framer)
    for step in steps {
      (shown, has_draft) = (joists_listed(tab), tab.is_visible("Unsaved draft"))
      saved = team.deck().plan.frame.joists.map(joist => joist.at / inch)

      // Both screens add the next joist that's 24" along, so they often agree.
      match step {
        :add_here => add_joist(tab, "{24 * (shown.words().count() + 1)}")
        :undo_here => if not tab.is_disabled("Undo") { tab.click("Undo") }
        :add_there => team.save_joists(saved + [24 * (saved.size + 1)])
        :undo_there => team.save_joists(saved[..max(saved.size - 1, 0)])
      }

      wait(5s)
      if step is :add_there | :undo_there {
        expect joists_listed(tab) == if has_draft { shown } else { joists_saved(team) }
      }

      expect tab.is_visible("Unsaved draft") == (joists_listed(tab) != joists_saved(team))
    }
  })
}
