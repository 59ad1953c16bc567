// What the drawing and its checks show.
import test_tabs { BrowserTab, becomes_true, css }
import server/scenarios
import ../main { play }
import ../team { new_team, porch_team }

// Some of the attributes of each element that matches, which are in sixteenths of an inch.
fn drawn(tab: BrowserTab, selector: Str, names: [Str]) -> List<Text> {
  List.filled_by(tab.count(css(selector)), i => {
    element = css(":nth-child({i + 1} of {selector})")
    names.map(name => tab.attribute(element, name) else "0").join(" ")
  })
}

test "the drawing has each joist and piece in its place" with scenarios, test_tabs {
  play(() => {
    team = new_team(width_feet: 10)
    team.save_joists([24, 60])
    team.save_joints([(2, 60)])
    tab = team.open(team.homeowner)
    expect drawn(tab, ".joist", ["x", "width"]) == ["372 24", "948 24"]
    pieces = drawn(tab, ".piece", ["x", "y", "width", "height"])
    expect pieces.size == 10 and pieces[9] == "0 728 1920 40"
    expect pieces[..3] == ["0 0 1920 88", "0 91 960 88", "960 91 960 88"]
    expect drawn(tab, ".seams > line", ["x1", "x2", "y1", "y2"]) == ["960 960 91 179"]
    expect tab.texts(css(".dimensions text")) == ["10'", "4'"]
    expect tab.texts(css(".joist-labels text")) == [`24"`, `60"`]
  })
}

test "the framer's drawing opens on the joists, and everyone else's on both layers"
    with scenarios, test_tabs {
  play(() => {
    team = porch_team()
    people = team.everyone()
    expect people.flat_map(it => team.open(it).texts(css(".segmented [aria-pressed=true]")))
      == ["Both", "Joists", "Both", "Both"]
  })
}

test "each problem is marked and listed, until someone mends it" with scenarios, test_tabs {
  play(() => {
    team = new_team()
    team.save_joists([24, 48, 72, 96, 120, 144, 192, 216])
    team.save_joints([
      (1, 48), (2, 48), (3, 100), (4, 192), (5, 24), (6, 96), (7, 120), (8, 96), (9, 144),
    ])
    tab = team.open(team.homeowner)
    expect tab.texts(css(".checks summary")) == [
      "1 joint hangs in the air",
      "1 piece is over 16' long",
      "2 joints line up with the next row",
      `1 span is over 24"`,
    ]
    for summary in tab.texts(css(".checks summary")) { tab.click(css("summary", text: summary)) }
    expect tab.texts(css(".checks li"))
      == [`Row 3 at 100"`, "Row 5: 18'", `Row 1 at 48"`, `Row 2 at 48"`, `144" to 192"`]
    expect drawn(tab, ".hanging", ["transform"]) == ["translate(1600 226) scale(38)"]
    expect drawn(tab, ".lined-up", ["transform"])
      == ["translate(768 44) scale(38)", "translate(768 135) scale(38)"]
    expect drawn(tab, ".too-long", ["y1"]) == ["408"]
    expect drawn(tab, ".wide-span", ["x", "width"]) == ["2304 768"]
    expect tab.is_visible("Joints hanging")

    team.draw()
    expect becomes_true(5s, () => tab.is_visible("Awaiting approval"))
    expect tab.count(css(".hanging, .lined-up, .too-long, .wide-span, .checks summary")) == 0
  })
}

test "the list of decks says how far along each is" with scenarios, test_tabs {
  play(() => {
    team = new_team()
    tab = team.builder.open_tab("/")
    expect tab.is_visible("Needs joists")
    team.save_joists([48])
    expect becomes_true(5s, () => tab.is_visible("Needs boards"))
    team.draw()
    team.approve()
    expect becomes_true(5s, () => tab.is_visible("Approved"))
  })
}

test "the drawing fills its card, and fits on a phone" with scenarios, test_tabs {
  play(() => {
    team = new_team()
    tab = team.open(team.finisher)
    expect tab.bounding_box(css("svg.drawing")).width > 700.0
    tab.resize(390, 800)
    expect tab.bounding_box(css("svg.drawing")).width > 300.0
      and not tab.overflows_horizontally(css("body"))
  })
}
