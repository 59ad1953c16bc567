// Fingers on the drawing, on a phone.
import test_tabs { BoundingBox, BrowserTab, css, wait }
import server/scenarios { TestClient }
import ../../share/plan { plan_of }
import ../main { play }
import ../team { Team, new_team }

fn joists() -> List<Int> { List.filled_by(14, i => 16 * (i + 1)) }

// It's 20' by 12', with joists every 16", and a joint at 112" in row 13.
fn framed_team() -> Team {
  team = new_team(depth_feet: 12)
  team.save_joists(joists())
  team.save_joints([(13, 112)])
  team
}

fn on_a_phone(team: Team, person: TestClient, is_zoomed_in: Bool = false) -> BrowserTab {
  tab = team.open(person)
  tab.resize(390, 844)
  if is_zoomed_in { tab.click("Zoom in") }
  wait(1s)
  tab
}

// In pixels from the corner of the page, which stays still while the drawing moves.
data Point { x: F64, y: F64 }

fn Point.plus(self, x: F64, y: F64) -> Point { Point { x: @x + x, y: @y + y } }

fn deck_box(tab: BrowserTab) -> BoundingBox { tab.bounding_box(css(".ground")) }

// The middle of row 13, some inches from the left edge.
fn at(tab: BrowserTab, inches: F64) -> Point {
  (deck, page) = (deck_box(tab), tab.bounding_box(css("body")))
  Point {
    x: deck.x - page.x + deck.width * inches / 240.0,
    y: deck.y - page.y + deck.height * 71.0 / 144.0,
  }
}

fn put(tab: BrowserTab, point: Point, finger: Int = 1) {
  tab.finger_down(css("body"), point.x, point.y, finger: finger)
}

fn slide(tab: BrowserTab, point: Point, finger: Int = 1) {
  tab.finger_move(css("body"), point.x, point.y, finger: finger)
}

// One finger goes through the points, so a single point is a tap.
fn touch(tab: BrowserTab, path: [Point]) {
  put(tab, path[0])
  for point in path[1..] { slide(tab, point) }
  tab.finger_up()
  wait(1s)
}

// Spreads two fingers to twice as far apart.
fn pinch(tab: BrowserTab, first: Point, second: Point) {
  (x, y) = ((second.x - first.x) / 2.0, (second.y - first.y) / 2.0)
  put(tab, first)
  put(tab, second, finger: 2)
  slide(tab, first.plus(-x, -y))
  slide(tab, second.plus(x, y), finger: 2)
  tab.finger_up()
  tab.finger_up(finger: 2)
  wait(1s)
}

fn has_draft(tab: BrowserTab) -> Bool { tab.is_enabled("Save") }

// Swipes by some pixels, and expects the drawing to go with the finger.
fn expect_to_pan(tab: BrowserTab, from: Point, x: F64, y: F64) {
  before = deck_box(tab)
  touch(tab, [from, from.plus(x, y)])
  after = deck_box(tab)
  expect not has_draft(tab) and after.width == before.width
  expect (after.x - before.x - x).abs() < 1.0 and (after.y - before.y - y).abs() < 1.0
}

test "the framer's swipes pan, until he taps a joist and drags it sideways"
    with scenarios, test_tabs {
  play(() => {
    team = framed_team()
    tab = on_a_phone(team, team.framer, is_zoomed_in: true)
    for inches in [106.0, 112.0, 118.0] { expect_to_pan(tab, at(tab, inches), 0.0, -24.0) }
    expect_to_pan(tab, at(tab, 118.0), -60.0, 0.0)

    touch(tab, [at(tab, 112.0)])
    expect tab.value("Position") == `112"`
    expect_to_pan(tab, at(tab, 112.0), 0.0, -24.0)

    before = deck_box(tab)
    touch(tab, [at(tab, 112.0), at(tab, 120.0)])
    expect has_draft(tab) and deck_box(tab) == before
    tab.click("Save")
    moved = joists().map(inches => if inches == 112 { 120 } else { inches })
    expect team.deck().plan.frame == plan_of(20, 12, joists: moved).frame
  })
}

test "the framer's pinch zooms" with scenarios, test_tabs {
  play(() => {
    team = framed_team()
    tab = on_a_phone(team, team.framer)
    before = deck_box(tab)
    pinch(tab, at(tab, 100.0), at(tab, 137.0))
    expect deck_box(tab).width > 1.9 * before.width and not has_draft(tab)
  })
}

test "the finisher's swipe up from a joint pans" with scenarios, test_tabs {
  play(() => {
    team = framed_team()
    tab = on_a_phone(team, team.finisher, is_zoomed_in: true)
    expect_to_pan(tab, at(tab, 112.0), 0.0, -60.0)
  })
}
