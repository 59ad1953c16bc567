import calls { Seen }
import server/access_test { Customer }
import server/scenarios { TestClient, anonymous, checkpoint }
import server/two_worlds
import ../share/parts { Part }
import ../share/plan { Boards, Frame, Plan }
import ../share/prices { PriceList, porch_prices }
import ./account { joined, mailed_code, signed_in }
import ./main { play }
import ./people { invited }
import ./team {
  Team, details, give_part, invitation_code, new_team, proposal, seated, start_deck, team_for,
}
import ./decks
import ./crew
import ./approval
import ./layers
import ./pricing
import ./reset

// This fails if a user can see or change what's another's, or use what's only for staff. It finds
// each export by itself, so only what's meant to be shared is listed.
test "each route keeps users apart" with scenarios {
  set_time_limit(5m)
  access_test.run(play, set_up_users, [
    :shared("/_calls/account/join"),
    :shared("/_calls/reset/*"),
    // An invitation works for whoever has its link.
    :shared_input("POST /_calls/crew/offer", "code"),
    :shared_input("POST /_calls/crew/accept", "code"),
  ])
}

// The test above lets a `:shared` route send anything. This one plays a scene twice, changing only
// a secret, and fails if any route then sends an outsider something different. The next two do
// the same for other secrets.
test "only staff can tell what a member's email address is" with scenarios {
  set_time_limit(5m)
  two_worlds.run(play, worlds => {
    (admin, (bo, _)) = (signed_in("admin"), invited("bo"))
    id = start_deck(bo, "Elm Street", 12, 8, part: :framer)
    save_blank_prices(bo, id)
    _ = worlds.secretly_either(
      owner: admin,
      outsiders: [bo, anonymous()],
      () => admin.post_call(Server.people.invite("Ann", "ann@example.com", :member)),
      () => admin.post_call(Server.people.invite("Ann", "amy@example.com", :member)),
    )
  })
}

// The test can't make up a price list.
fn save_blank_prices(builder: TestClient, id: Str) {
  builder.send(Server.pricing.save(id, PriceList {}, PriceList {}))
}

test "nobody else, not even an admin, can tell that a deck exists" with scenarios {
  set_time_limit(5m)
  two_worlds.run(play, worlds => {
    (bea, sam, admin) = (joined("Bea"), joined("Sam"), signed_in("admin"))
    id = start_deck(sam, "Elm Street", 12, 8, part: :framer)
    save_blank_prices(sam, id)
    _ = worlds.secretly(
      owner: bea,
      outsiders: [sam, admin, anonymous()],
      () => bea.post_call(Server.decks.start(details("Alder Street", 20, 4), :framer)),
    )

    reset_passwords([sam, admin, anonymous()])
  })
}

// The test can't make up a mailed code.
fn reset_passwords(outsiders: [TestClient]) {
  for i, outsider in outsiders {
    (_, since) = (joined("flo{i}"), checkpoint())
    outsider.send(Server.reset.send_link("flo{i}@example.com"))
    outsider.send(Server.reset.set_password(mailed_code("flo{i}", since), "a-password"))
  }
}

test "someone who isn't on the deck that was copied from can't tell a copy from typing"
    with scenarios {
  set_time_limit(5m)
  two_worlds.run(play, worlds => {
    (bea, sam) = (joined("Bea"), joined("Sam"))
    ids = List.filled_by(2, _ => start_deck(bea, "Porch", 12, 8))
    give_part(bea, ids[0], :framer, sam)
    _ = worlds.secretly_either(
      owner: bea,
      outsiders: [sam],
      () => bea.post_call(Server.pricing.save(ids[0], PriceList {}, porch_prices(), none, ids[1])),
      () => bea.post_call(Server.pricing.save(ids[0], PriceList {}, porch_prices())),
    )

    // The test can't make up these calls.
    own = start_deck(sam, "Elm Street", 12, 8, part: :framer)
    save_blank_prices(sam, own)
    sam.send(Server.decks.delete(own, Seen.of(sam.send(Server.decks.get(own)).standing)))
    reset_passwords([sam])
  })
}

test "someone whose account is disabled can't play their part until it's enabled" with scenarios {
  play(() => {
    team = new_team()
    team.draw()
    (admin, deck) = (signed_in("admin"), team.deck())
    Plan { frame, boards, .. } = deck.plan
    (name, part, call) = match each(0..4) {
      0 => ("Fred", Part.framer, Server.layers.save_frame(team.id, frame, Frame {}))
      1 => ("Fin", Part.finisher, Server.layers.save_boards(team.id, boards, Boards {}))
      2 => ("Hana", Part.homeowner, Server.approval.approve(team.id, Seen.of(proposal(deck))))
      else => {
        team.approve()
        ("Hana", Part.homeowner, Server.approval.withdraw(team.id, Seen.of(team.deck().standing)))
      }
    }

    (session, user_id, before) = (signed_in(name), team.holder(part).user_id, team.deck().standing)
    admin.send(Server.people.set_disabled(user_id, true))
    expect session.send(call) fails e and e.kind is :signed_out
    expect session.send(Server.decks.get(team.id)) fails e and e.kind is :signed_out
    expect team.deck().standing == before

    admin.send(Server.people.set_disabled(user_id, false))
    signed_in(name).send(call)
    expect team.deck().standing != before
  })
}

// What staff may use comes after `except`, so that a route that's added later is refused too.
const only_for_admins = """
  /_calls/people/* except /_calls/people/list /_calls/people/invite /_calls/people/withdraw
  /_calls/people/set_disabled
  """

// This is called for each of two users, on one server. If the test can't make an export work, it
// prints a line to add here, and a release waits for that.
fn set_up_users(name: Str) -> Customer {
  (user, signed_out, admin) = (joined(name), joined("old-{name}"), signed_in("admin"))
  expect signed_out.post("/_calls/sign_out", "").status() == 204
  (clerk, _) = invited("clerk-{name}", :staff)

  // A second deck has a part that's still open, and a framer whose account will be disabled.
  // Someone who is only taken off a deck keeps their own, so crew.tests covers that.
  id = start_deck(user, "{name}'s porch", 12, 4)
  leaver = seated(user, id, :framer, "left-{name}")
  holder = user.send(Server.decks.get(id)).seats[0].holder else panic("they've just accepted")

  // This comes after the leaver, so that they can try its calls that only work once.
  team = busy_team(user, name)
  _ = team.finisher.send(Server.crew.offer(invitation_code(user, id, :finisher)))
  Customer {
    people: [copy user, copy team.framer, copy team.finisher, copy team.homeowner],
    staff: [copy admin, copy clerk],
    staff_only: ["/_calls/people/*"],
    refused: [(signed_out, "/_calls/account/my_name"), (clerk, only_for_admins)],
    leavers: [(leaver, admin.new_call(Server.people.set_disabled(holder.user_id, true)))],
  }
}

// A deck that has been through each kind of change.
fn busy_team(builder: TestClient, name: Str) -> Team {
  team = team_for(builder, start_deck(builder, "{name}'s deck", 20, 5), suffix: "-{name}")
  team.change_details(details("{name}'s deck", 20, 4))
  team.draw()
  for _ in 0..2 { team.save_prices(porch_prices()) }  // The second save can be repeated.
  team.approve()
  team.withdraw()
  team.approve()
  team.add_note(team.homeowner, "A note about {name}'s deck")
  team
}
