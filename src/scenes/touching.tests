// Fingers on the drawing, on a phone.
import test_tabs { BoundingBox, BrowserTab, css, wait }
import server/scenarios { TestClient }
import ../../share/plan { joint_at, joists_every, plan_of }
import ../main { play }
import ../team { Team, new_team }

const joists = joists_every(16, 14)

// It's 20' by 12', with joists every 16", and a joint at 112" in row 13.
fn framed_team() -> Team {
  team = new_team(depth_feet: 12)
  team.save_joists(joists)
  team.save_joints([(13, 112)])
  team
}

fn on_a_phone(team: Team, person: TestClient, is_zoomed_in: Bool = false) -> BrowserTab {
  tab = team.open(person)
  tab.resize(390, 844)
  if is_zoomed_in { tab.click("Zoom in") }
  wait(1s)
  tab
}

// In pixels from the corner of the page, which stays still while the drawing moves.
data Point { x: F64, y: F64 }

fn Point.plus(self, x: F64, y: F64) -> Point { Point { x: @x + x, y: @y + y } }

fn deck_box(tab: BrowserTab) -> BoundingBox { tab.bounding_box(css(".ground")) }

// The middle of row 13, some inches from the left edge.
fn at(tab: BrowserTab, inches: F64) -> Point {
  (deck, page) = (deck_box(tab), tab.bounding_box(css("body")))
  Point {
    x: deck.x - page.x + deck.width * inches / 240.0,
    y: deck.y - page.y + deck.height * 71.0 / 144.0,
  }
}

fn put(tab: BrowserTab, point: Point, finger: Int = 1) {
  tab.finger_down(css("body"), point.x, point.y, finger: finger)
}

fn slide(tab: BrowserTab, point: Point, finger: Int = 1) {
  tab.finger_move(css("body"), point.x, point.y, finger: finger)
}

// One finger goes through the points, so a single point is a tap.
fn touch(tab: BrowserTab, path: [Point]) {
  put(tab, path[0])
  for point in path[1..] { slide(tab, point) }
  tab.finger_up()
  wait(1s)
}

// Spreads two fingers to twice as far apart.
fn pinch(tab: BrowserTab, first: Point, second: Point) {
  (x, y) = ((second.x - first.x) / 2.0, (second.y - first.y) / 2.0)
  put(tab, first)
  put(tab, second, finger: 2)
  slide(tab, first.plus(-x, -y))
  slide(tab, second.plus(x, y), finger: 2)
  tab.finger_up()
  tab.finger_up(finger: 2)
  wait(1s)
}

fn has_draft(tab: BrowserTab) -> Bool { tab.is_enabled("Save") }

// Swipes by some pixels, and expects the drawing to go with the finger. It goes a little less far
// up or down, since the Zoomable counts its 36 pixels for buttons as part of the drawing.
fn expect_to_pan(tab: BrowserTab, from: Point, x: F64, y: F64) {
  before = deck_box(tab)
  touch(tab, [from, from.plus(x, y)])
  after = deck_box(tab)
  expect not has_draft(tab) and after.width == before.width
  share = 1.0 - 36.0 / tab.bounding_box(css(".sheet")).height
  expect (after.x - before.x - x).abs() < 1.0 and (after.y - before.y - y * share).abs() < 1.0
}

test "the framer's swipes pan, until he taps a joist and drags it sideways"
    with scenarios, test_tabs {
  set_time_limit(2m)
  play(() => {
    team = framed_team()
    tab = on_a_phone(team, team.framer, is_zoomed_in: true)
    expect tab.has_text(css(".hint"), "tap a joist to choose it, then drag it sideways")
    for inches in [106.0, 112.0, 118.0] { expect_to_pan(tab, at(tab, inches), 0.0, -24.0) }
    expect_to_pan(tab, at(tab, 118.0), -60.0, 0.0)

    touch(tab, [at(tab, 112.0)])
    expect tab.value("Position") == `112"`
    expect_to_pan(tab, at(tab, 112.0), 0.0, -24.0)

    before = deck_box(tab)
    touch(tab, [at(tab, 112.0), at(tab, 120.0)])
    expect has_draft(tab) and deck_box(tab) == before
    tab.click("Save")
    moved = joists.map(inches => if inches == 112 { 120 } else { inches })
    expect team.deck().plan.frame == plan_of(20, 12, joists: moved).frame
  })
}

test "the framer's pinch zooms" with scenarios, test_tabs {
  play(() => {
    team = framed_team()
    tab = on_a_phone(team, team.framer)
    before = deck_box(tab)
    pinch(tab, at(tab, 100.0), at(tab, 137.0))
    expect deck_box(tab).width > 1.9 * before.width and not has_draft(tab)
  })
}

test "the finisher's swipe up from a joint pans" with scenarios, test_tabs {
  play(() => {
    team = framed_team()
    tab = on_a_phone(team, team.finisher, is_zoomed_in: true)
    expect tab.has_text(css(".hint"), "A swipe up or down never moves one.")
    expect_to_pan(tab, at(tab, 112.0), 0.0, -60.0)
  })
}

test "a finger drags a chosen joist or a joint, zoomed in or not" with scenarios, test_tabs {
  set_time_limit(2m)
  (is_framer, is_zoomed_in) = (each(true, false), each(true, false))
  play(() => {
    team = framed_team()
    tab = on_a_phone(
      team,
      if is_framer { team.framer } else { team.finisher },
      is_zoomed_in: is_zoomed_in,
    )
    if is_framer { touch(tab, [at(tab, 112.0)]) }

    // It wanders a little, as a finger does, and a mouse is resting on the drawing.
    tab.point_at(css("body"), at(tab, 150.0).x, at(tab, 150.0).y)
    before = deck_box(tab)
    touch(tab, [at(tab, 112.0), at(tab, 140.0).plus(0.0, 12.0), at(tab, 90.0).plus(0.0, 12.0)])
    expect deck_box(tab) == before
    tab.click("Save")
    plan = team.deck().plan
    if is_framer {
      moved = joists.map(inches => if inches == 112 { 90 } else { inches }).sorted()
      expect plan.frame == plan_of(20, 12, joists: moved).frame
    } else {
      expect plan.boards.joints == [joint_at(13, 96)]
    }
  })
}

test "two quick taps on a joist or a joint don't zoom" with scenarios, test_tabs {
  play(() => {
    team = framed_team()
    tab = on_a_phone(team, each(team.framer, team.finisher))
    before = deck_box(tab)
    put(tab, at(tab, 112.0))
    tab.finger_up()
    touch(tab, [at(tab, 112.0)])
    expect deck_box(tab) == before and not has_draft(tab)
  })
}

// Ways to look around. None is a tap, or one finger going sideways.
type Look =
  | swipe_up
  | slanted_swipe_down
  | hooked_swipe
  | there_and_back
  | pinch_across
  | pinch_down
  | late_second_finger
  | second_finger_by_the_buttons
  | second_finger_again
  | second_finger_off_the_drawing
  | first_finger_off_the_drawing
  | interrupted

// Returns whether it should zoom.
fn look_around(tab: BrowserTab, look: Look, from: Point) -> Bool {
  sheet = tab.bounding_box(css(".sheet"))
  bottom = sheet.y + sheet.height - tab.bounding_box(css("body")).y
  (by_the_buttons, off_the_drawing) =
    (Point { x: 80.0, y: bottom - 8.0 }, Point { x: 80.0, y: bottom + 30.0 })
  match look {
    :swipe_up => touch(tab, [from, from.plus(0.0, -40.0)])
    :slanted_swipe_down => touch(tab, [from, from.plus(25.0, 40.0)])
    :hooked_swipe => touch(tab, [from, from.plus(18.0, -2.0), from.plus(18.0, -40.0)])
    :there_and_back => touch(tab, [from, from.plus(0.0, 40.0), from])
    :pinch_across => pinch(tab, from, from.plus(50.0, 0.0))
    :pinch_down => pinch(tab, from, from.plus(0.0, 50.0))
    :late_second_finger => {
      put(tab, from)
      slide(tab, from.plus(-18.0, 0.0))
      put(tab, from.plus(40.0, 0.0), finger: 2)
      slide(tab, from.plus(100.0, 0.0), finger: 2)
      tab.finger_up(finger: 2)
      tab.finger_up()
    }
    :second_finger_by_the_buttons | :second_finger_off_the_drawing => {
      put(tab, from)
      put(
        tab,
        if look is :second_finger_by_the_buttons { by_the_buttons } else { off_the_drawing },
        finger: 2,
      )
      slide(tab, from.plus(60.0, 0.0))
      tab.finger_up()
      tab.finger_up(finger: 2)
    }
    :second_finger_again => {
      put(tab, from.plus(-50.0, 0.0))
      for x in [0.0, 20.0] {
        put(tab, from, finger: 2)
        slide(tab, from.plus(x, 0.0), finger: 2)
        tab.finger_up(finger: 2)
      }

      tab.finger_up()
    }
    :first_finger_off_the_drawing => {
      put(tab, off_the_drawing)
      put(tab, from, finger: 2)
      slide(tab, from.plus(20.0, 0.0), finger: 2)
      tab.finger_up(finger: 2)
      tab.finger_up()
    }
    :interrupted => {
      put(tab, from)
      slide(tab, from.plus(20.0, 0.0))
      tab.cancel_touch()
    }
  }

  wait(1s)
  look is :pinch_across | :pinch_down | :late_second_finger | :second_finger_by_the_buttons
    | :second_finger_again
}

// Goes back to the middle of the deck, by the Zoomable's own keys.
fn reset_view(tab: BrowserTab, is_zoomed_in: Bool) {
  tab.press_in(css(".zoomable-frame"), "0")
  if is_zoomed_in { tab.click("Zoom in") }
  wait(1s)
}

// It starts on something that a drag would move, a finger's width from that, or on bare boards.
test "no way of looking around changes a draft, and each pinch zooms" with scenarios, test_tabs {
  set_time_limit(3m)
  (is_framer, is_zoomed_in) = (each(true, false), each(true, false))
  inches = each(112.0, 117.0, 136.0)
  play(() => {
    team = framed_team()
    tab = on_a_phone(team, if is_framer { team.framer } else { team.finisher })
    if is_framer { touch(tab, [at(tab, 112.0)]) }
    var wrong = List<Look>()
    for look in Look.all {
      reset_view(tab, is_zoomed_in)
      before = deck_box(tab)
      zooms = look_around(tab, look, at(tab, inches))
      if has_draft(tab) or (zooms and deck_box(tab).width < 1.1 * before.width) { wrong.push(look) }
    }

    expect wrong.is_empty()
  })
}

test "once zoomed in, a swipe that isn't a drag pans, wherever it starts"
    with scenarios, test_tabs {
  set_time_limit(3m)
  is_framer = each(true, false)
  play(() => {
    team = framed_team()
    tab = on_a_phone(team, if is_framer { team.framer } else { team.finisher })
    if is_framer { touch(tab, [at(tab, 112.0)]) }
    reset_view(tab, true)
    for inches in 104..=136 by 4 {
      expect_to_pan(tab, at(tab, F64(inches)), 10.0, -40.0)
      expect_to_pan(tab, at(tab, F64(inches)), -10.0, 40.0)

      // A finger reaches 14 pixels, which is about 6" here.
      if (inches - 112).abs() < 8 { continue }
      expect_to_pan(tab, at(tab, F64(inches)), 40.0, 0.0)
      expect_to_pan(tab, at(tab, F64(inches)), -40.0, 0.0)
    }
  })
}
