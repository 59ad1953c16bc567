// Clicking and dragging on the drawing.
import test_tabs { BrowserTab, css, wait }
import server/scenarios
import ../../share/plan { joint_at, plan_of }
import ../main { play }
import ../team { new_team, porch_team }

// Points at the middle of a row, some inches from the left edge.
fn point(tab: BrowserTab, row: Int, inches: F64) {
  tab.point_at(css("svg.drawing"), inches * 16.0, F64((row - 1) * 91 + 44))
}

fn click_at(tab: BrowserTab, row: Int, inches: F64) {
  point(tab, row, inches)
  tab.pointer_down()
  tab.pointer_up()
}

fn drag(tab: BrowserTab, row: Int, from: F64, to: F64) {
  point(tab, row, from)
  tab.pointer_down()
  point(tab, row + 1, to)
  tab.pointer_up()
}

test "the finisher's joints land on the nearest joist, and stay in their rows"
    with scenarios, test_tabs {
  play(() => {
    team = new_team()
    team.save_joists([48, 64, 192])
    tab = team.open(team.finisher)
    click_at(tab, 1, 54.0)
    click_at(tab, 3, 58.0)
    click_at(tab, 4, 120.2)
    expect tab.is_visible("Row 4") and tab.is_visible("1 joint hangs in the air")
    click_at(tab, 4, 120.0)
    drag(tab, 3, 64.0, 185.0)
    click_at(tab, 7, -4.0)
    expect tab.is_visible("Row 7")
    tab.click("Save")
    expect team.deck().plan.boards.joints == [joint_at(1, 48), joint_at(3, 192)]
  })
}

test "with Alt held, a joint goes to the nearest inch and not to a joist"
    with scenarios, test_tabs {
  play(() => {
    team = porch_team()
    tab = team.open(team.finisher)
    click_at(tab, 1, 54.2)
    tab.key_down("alt")
    click_at(tab, 3, 54.2)
    tab.key_up("alt")
    expect tab.is_visible("1 joint hangs in the air")
    tab.click("Save")
    expect team.deck().plan.boards.joints == [joint_at(1, 48), joint_at(3, 54)]
  })
}

test "a click on a row's number shows its pieces, and leaves a joint near the edge alone"
    with scenarios, test_tabs {
  play(() => {
    team = new_team(depth_feet: 12)
    team.save_joists([8, 120])
    team.save_joints([(3, 8), (3, 120)])
    tab = team.open(team.finisher)
    click_at(tab, 3, -3.5)
    expect tab.texts(css(".row-sum")) == [`8" + 9' 4" + 10' = 20'`] and tab.is_disabled("Save")
  })
}

test "a tap adds a joint, and a pinch doesn't" with scenarios, test_tabs {
  play(() => {
    team = new_team(depth_feet: 12)
    team.save_joists([48, 120])
    (tab, drawing) = (team.open(team.finisher), css("svg.drawing"))
    tab.finger_down(drawing, 800.0, 44.0)
    tab.finger_up()
    wait(1s)
    tab.finger_down(drawing, 1500.0, 1000.0, finger: 1)
    tab.finger_down(drawing, 1900.0, 1200.0, finger: 2)
    tab.finger_up(finger: 2)
    tab.finger_up(finger: 1)
    tab.click("Save")
    expect team.deck().plan.boards.joints == [joint_at(1, 48)]
  })
}

test "the framer clicks a joist in, and drags another under a joint" with scenarios, test_tabs {
  play(() => {
    team = new_team()
    team.save_joists([48, 200])
    team.save_joints([(1, 100)])
    tab = team.open(team.framer)
    click_at(tab, 5, 150.2)
    expect tab.value("Position") == `150"`
    drag(tab, 5, 48.0, 99.0)

    // This would end on top of another joist, so nothing moves.
    drag(tab, 5, 200.0, 150.0)
    tab.click("Save")
    expect team.deck().plan.frame == plan_of(20, 4, joists: [100, 150, 200]).frame
  })
}

test "once it's zoomed in, a drag pans and a click still adds" with scenarios, test_tabs {
  play(() => {
    team = new_team(depth_feet: 12)
    team.save_joists([112, 128])
    tab = team.open(team.finisher)
    tab.click("Zoom in")
    wait(1s)
    drag(tab, 13, 120.0, 130.0)
    expect tab.is_disabled("Save")
    wait(1s)
    click_at(tab, 13, 114.0)
    tab.click("Save")
    expect team.deck().plan.boards.joints == [joint_at(13, 112)]
  })
}

test "a pan that ends where it began isn't a click" with scenarios, test_tabs {
  play(() => {
    team = new_team(depth_feet: 12)
    team.save_joists([48, 192])
    tab = team.open(each(team.framer, team.finisher))
    tab.click("Zoom in")
    wait(1s)
    sheet = css(".sheet")
    tab.point_at(sheet, 400.0, 200.0)
    tab.pointer_down()
    for x in [450.0, 500.0, 400.0] { tab.point_at(sheet, x, 200.0) }
    tab.pointer_up()
    expect tab.is_disabled("Save")
  })
}

test "the homeowner's clicks change nothing" with scenarios, test_tabs {
  play(() => {
    team = new_team()
    tab = team.open(team.homeowner)
    click_at(tab, 1, 54.0)
    expect tab.count(css(".seams line, .joist")) == 0 and not tab.is_visible("Unsaved draft")
  })
}
