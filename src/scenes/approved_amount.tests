// What's said of the approval beside a total.
import test_tabs { BrowserTab, css, role }
import server/scenarios
import ../../share/prices { PriceList, cedar, porch_prices }
import ../main { play }
import ../team { porch_team }
import ./controls { add_joint, space_joists }

fn total_and_approval(tab: BrowserTab) -> List<Text> {
  tab.texts(css(".bill div:last-child dd, .approved-amount"))
}

test "the cut list says what was approved beside its total, unless that's a draft's"
    with scenarios, test_tabs {
  set_time_limit(2m)
  play(() => {
    team = porch_team()
    team.save_prices(PriceList {})
    team.approve()
    team.save_prices(porch_prices())
    for person in team.everyone() {
      tab = team.open_cuts(person)
      for is_printing in [false, true] {
        tab.set_printing(is_printing)
        expect total_and_approval(tab) == ["$444.36", "The approval covers no price."]
        total = tab.bounding_box(css(".bill"))
        expect 0.0 <= tab.bounding_box(css(".approved-amount")).y - total.y - total.height < 20.0
      }

      tab.close()
    }

    team.withdraw()
    team.approve()
    team.save_prices(PriceList { ..porch_prices(), boards: [cedar(12, 18_00, 4)] })
    fin = team.open_cuts(team.finisher)
    for is_printing in [true, false] {
      fin.set_printing(is_printing)
      expect total_and_approval(fin) == ["$436.24", "Hana approved $444.36."]
    }

    fin.click("Plan")
    add_joint(fin, "48")
    fin.click("Cut list")
    expect total_and_approval(fin).size == 1 and not fin.has_text(css(".cut-list"), "approv")
  })
}

type Approval = not_given | of_no_price | of_a_higher_total

// It goes through whatever tabs there are, so it also covers one that's added later.
test "each tab that has the saved total says what's approved, and no other total does"
    with scenarios, test_tabs {
  set_time_limit(2m)
  (approval, who) = (Approval.all[each(0..3)], each("Bea", "Fred", "Fin"))
  play(() => {
    team = porch_team()
    if approval is :of_no_price { team.save_prices(PriceList {}) }
    if approval is not :not_given { team.approve() }
    team.save_prices(PriceList { ..porch_prices(), boards: [cedar(12, 18_00, 4)] })
    tab = team.open(match who {
      "Bea" => team.builder
      "Fred" => team.framer
      else => team.finisher
    })

    expect_on_totals(tab, approval)

    // The totals don't follow the builder's draft, so they're still the saved one.
    tab.click(if who == "Bea" { "Prices" } else { "Plan" })
    match who {
      "Bea" => tab.type("Tax", "9")
      "Fred" => space_joists(tab, "12")
      else => tab.type("Gap", "tight")
    }

    expect tab.is_visible("Unsaved draft")
    expect_on_totals(tab, if who == "Bea" { approval } else { :not_given })
  })
}

fn expect_on_totals(tab: BrowserTab, approval: Approval) {
  var totals_seen = 0
  for label in tab.texts(role(:tab)) {
    tab.click(role(:tab, label))
    panel = role(:tabpanel)
    if not tab.has_text(panel, "Total") { continue }
    totals_seen += 1
    expect tab.has_text(panel, "covers no price") == (approval is :of_no_price)
    expect tab.has_text(panel, "$444.36") == (approval is :of_a_higher_total)
  }

  expect totals_seen >= 2
}
