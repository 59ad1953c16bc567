// The People tab, and the screen that an invitation opens.
import test_tabs { becomes_true, css, open_tab }
import server/scenarios
import ../account { join_by_form, joined }
import ../main { play }
import ../people { set_disabled_by_name }
import ../team { invitation_code, new_team, start_deck }

test "someone with no account follows a link, joins and takes their part"
    with scenarios, test_tabs {
  play(() => {
    bea = joined("Bea")
    id = start_deck(bea, part: :framer)
    office = bea.open_tab("/decks/{id}?tab=people")
    office.click("Invite a homeowner")
    office.click("Copy link")
    link = office.value("Link for the homeowner")
    expect office.copied() == link and link.starts_with("http")

    path: Text = "/join/{link.cut_last('/').1 else ""}"
    phone = open_tab(path, browser: "phone")
    expect phone.has_text(css(".welcome"), "You've been invited to a deck.")
    join_by_form(phone, "hana")
    expect phone.is_visible(
      "Bea has invited you to be this deck's homeowner, who approves the pattern."
    )
    phone.click("Join as the homeowner")
    expect phone.has_text(css("hgroup"), "You're the homeowner")
    expect becomes_true(5s, () => office.texts(css(".seats strong")) == ["Bea", "hana"])

    phone.click("People")
    expect phone.is_visible("Nobody yet") and not phone.is_visible("Invite a finisher")
    expect joined("Sam").open_tab(path).has_text(css("h1"), "That invitation has been used")
  })
}

test "a disabled builder's link shows nothing of the deck" with scenarios, test_tabs {
  play(() => {
    (ann, bo) = (joined("Ann"), joined("Bo"))
    id = start_deck(ann)
    path: Text = "/join/{invitation_code(ann, id, :homeowner)}"
    already_open = bo.open_tab(path)
    expect already_open.is_visible("Alder Street")

    set_disabled_by_name("Ann", true)
    ended = bo.open_tab("/join/made-up").texts(css("body"))
    expect bo.open_tab(path).texts(css("body")) == ended
    expect becomes_true(5s, () => already_open.texts(css("body")) == ended)

    set_disabled_by_name("Ann", false)
    tab = bo.open_tab(path)
    tab.click("Join as the homeowner")
    expect tab.has_text(css("hgroup"), "You're the homeowner")
  })
}

test "the builder removes someone, and another leaves" with scenarios, test_tabs {
  play(() => {
    team = new_team()
    (office, framing, finishing) =
      (team.open(team.builder), team.open(team.framer), team.open(team.finisher))
    office.click("People")
    office.click("Remove Fred")
    office.click("Remove")
    expect becomes_true(
      5s,
      () => framing.is_visible("That deck has been deleted, or you aren't on it."),
    )

    finishing.click("People")
    expect not finishing.is_visible("Remove Hana")
    finishing.click("Leave")
    finishing.click("Leave the deck")
    expect finishing.is_visible("No decks yet")
    expect becomes_true(5s, () => office.texts(css(".seats strong")) == ["Hana"])
  })
}
