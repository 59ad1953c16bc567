// How the price list and the approval affect each other.
import calls { Seen }
import test_tabs { BrowserTab, becomes_true, css, wait }
import server/scenarios
import ../../share/plan { Boards, joists_every, porch }
import ../../share/prices { PriceList, cedar, porch_prices }
import ../approval
import ../main { play }
import ../team { Team, porch_team, proposal }

fn save(tab: BrowserTab, label: Str, text: Str) {
  tab.type(label, text)
  tab.click("Save prices")
}

test "an approval stands until the total goes above its amount" with scenarios, test_tabs {
  play(() => {
    team = porch_team()
    hana = team.open(team.homeowner)
    expect hana.texts(css(".approval .total")) == ["Total, with tax: $444.36"]
    hana.click("Approve this plan")

    bea = team.open_prices(team.builder)
    for (price, total) in [("18.00", "$436.24"), ("18.50", "$444.36")] {
      save(bea, "Price of 12' cedar", price)
      wait(5s)
      expect hana.texts(css(".approval strong")) == ["$444.36", total] and team.is_approved()
    }

    save(bea, "A box of screws", "33.00")
    expect bea.is_visible("Hana approved $444.36, and these prices make it $444.37.")
    bea.click("Don't save")
    expect team.is_approved() and team.deck().prices == porch_prices()
    bea.click("Save prices")
    bea.click("Save anyway")
    expect not team.is_approved()

    late = Server.approval.approve(team.id, Seen.of(proposal(team.deck())))
    save(bea, "A box of screws", "32.99")
    expect team.homeowner.send(late) fails e and e.message.contains("has changed since")
    expect not team.is_approved() and team.deck().standing.revision == 3

    hana.click("Notes and history")
    lines = hana.texts(css(".history .summary"))
    expect lines[..4].all(it => it == "Bea saved the price list")
    expect lines[4] == "Hana approved the plan at $444.36"
    expect hana.texts(css(".history .badge")) == ["Approval canceled", "Approved"]
    expect hana.has_text(css(".history li:nth-child(2)"), "Approval canceled")
  })
}

test "a list that leaves no total cancels the approval too" with scenarios, test_tabs {
  play(() => {
    team = porch_team()
    team.approve()
    tab = team.open_prices(team.builder)
    save(tab, "Joists, per foot", "")
    expect tab.is_visible("Hana approved $444.36, and these prices leave no total.")
    tab.click("Save anyway")
    expect not team.is_approved() and team.deck().approved_total is none
  })
}

test "an approval with no total covers no price, and prices never cancel it"
    with scenarios, test_tabs {
  play(() => {
    team = porch_team()
    team.save_boards(Boards { ..porch().boards, wood: :ipe })
    tab = team.open(team.homeowner)
    expect tab.is_visible("There's no total yet. Missing price: 12' ipe.")
    expect tab.is_visible("An approval now would cover no price.")
    tab.click("Approve this plan")
    expect tab.is_visible("The approval covers no price.")

    save(team.open_prices(team.builder), "Price of 12' ipe", "60")
    wait(5s)
    expect tab.texts(css(".total")) == ["Total, with tax: $1,378.01"]
    expect tab.is_visible("The approval covers no price.") and team.is_approved()

    team.save_boards(porch().boards)
    wait(5s)
    expect tab.texts(css(".total")) == ["Total, with tax: $444.36"] and not team.is_approved()
  })
}

test "Approve is stopped once if the total changes while it's on the screen"
    with scenarios, test_tabs {
  play(() => {
    team = porch_team()
    tab = team.open(team.homeowner)
    team.save_prices(PriceList { ..porch_prices(), box: 33_00 })
    expect becomes_true(5s, () => tab.is_visible("$444.37"))
    tab.click("Approve this plan")
    expect tab.has_text(css("body"), "has changed since") and not team.is_approved()
    tab.click("Approve this plan")
    expect team.deck().approved_total == 444_37
  })
}

test "an approval that comes in ahead of a higher list isn't canceled unasked"
    with scenarios, test_tabs {
  play(() => {
    team = porch_team()
    tab = team.open_prices(team.builder)
    tab.set_network(:late_request(10s))
    save(tab, "Tax", "9")
    team.approve()
    wait(20s)
    expect tab.has_text(css("body"), "has just approved") and team.is_approved()

    tab.set_network(:ok)
    tab.click("Save prices")
    tab.click("Save anyway")
    expect team.deck().prices.tax == 9_000 and not team.is_approved()
  })
}

// Hana has approved Porch, and Bea is being asked whether $25 cedar may cancel that.
fn asked_to_cancel() -> (Team, BrowserTab) {
  team = porch_team()
  team.approve()
  tab = team.open_prices(team.builder)
  save(tab, "Price of 12' cedar", "$25")
  expect tab.is_visible("Hana approved $444.36, and these prices make it $549.90.")
  (team, tab)
}

fn dearer_prices() -> PriceList {
  PriceList { ..porch_prices(), boards: [cedar(12, 25_00, 4)] }
}

test "Save anyway is refused for a newer approval, and saving again asks about that one"
    with scenarios, test_tabs {
  play(() => {
    (team, tab) = asked_to_cancel()
    is_on_its_way = each(false, true)
    if is_on_its_way {
      tab.set_network(:late_request(10s))
      tab.click("Save anyway")
    }

    team.save_joists(joists_every(12, 11))
    team.approve()
    (approved, lines) = (team.deck(), team.lines(team.builder))
    expect approved.approved_total == 512_54 and approved.prices == porch_prices()
    wait(20s)
    if not is_on_its_way { tab.click("Save anyway") }
    expect team.deck() == approved and team.lines(team.builder) == lines
    expect tab.has_text(css("body"), "They weren't saved.")
    expect tab.value("Price of 12' cedar") == "$25"

    tab.set_network(:ok)
    tab.click("Save prices")
    expect tab.is_visible("Hana approved $512.54, and these prices make it $618.09.")
    tab.click("Save anyway")
    expect team.deck().prices == dearer_prices() and not team.is_approved()
  })
}

test "Save anyway is refused for an approval that was given again, at the same amount"
    with scenarios, test_tabs {
  play(() => {
    (team, tab) = asked_to_cancel()
    team.withdraw()
    team.approve()
    wait(5s)
    tab.click("Save anyway")
    expect team.deck().approved_total == 444_36 and team.deck().prices == porch_prices()
  })
}

test "Save anyway just saves, once the approval has been taken back" with scenarios, test_tabs {
  play(() => {
    (team, tab) = asked_to_cancel()
    team.withdraw()
    wait(5s)
    tab.click("Save anyway")
    line = team.lines(team.builder)[0]
    expect team.deck().prices == dearer_prices()
    expect line.what is :saved_prices and not line.ended_approval
  })
}

type Ending = taken_back | new_joists | unpriced_wood | homeowner_left

// The claims can't see whether the page sends the yes for the approval that it asked about.
test "however an approval ends while the builder is asked about it, their yes cancels no other"
    with scenarios, test_tabs {
  set_time_limit(2m)
  (ending, is_approved_again, is_on_its_way) =
    (Ending.all[each(0..4)], each(false, true), each(false, true))
  play(() => {
    (team, tab) = asked_to_cancel()
    if is_on_its_way {
      tab.set_network(:late_request(10s))
      tab.click("Save anyway")
    }

    match ending {
      :taken_back => team.withdraw()
      :new_joists => team.save_joists([48, 96])
      :unpriced_wood => team.save_boards(Boards { ..porch().boards, wood: :ipe })
      :homeowner_left => {
        team.remove(:homeowner)
        team.seat(team.homeowner, :homeowner)
      }
    }

    if is_approved_again { team.approve() }
    standing = team.deck().standing
    wait(20s)
    if not is_on_its_way { tab.click("Save anyway") }
    expect team.deck().standing == standing

    // No list cancels an approval that covers no price.
    would_cancel = is_approved_again and ending is not :unpriced_wood
    expect team.deck().prices == if would_cancel { porch_prices() } else { dearer_prices() }
  })
}
