// What one account may add in a day. These go up to the real limits, through the real server.
import calls { Seen }
import tasks
import server/scenarios { TestClient, checkpoint, kill, move_clock, start }
import ../share/plan { Frame, plan_of }
import ./account { joined }
import ./crew
import ./decks
import ./history
import ./layers
import ./main { play }
import ./team { details, invitation_code, new_team, start_deck }

pub const no_more_decks =
  "You've reached the limit of 50 new decks a day. It starts again at midnight UTC."

pub const no_more_notes =
  "You've reached the limit of 200 notes a day. It starts again at midnight UTC."

pub const no_more_changes =
  "You've reached the limit of 2,000 changes a day. It starts again at midnight UTC."

// Whoever starts it is its framer too.
fn start_own_deck(person: TestClient) -> Text { start_deck(person, "Elm Street", part: :framer) }

pub fn start_decks(person: TestClient, count: Int) {
  for _ in 0..count { _ = start_own_deck(person) }
}

pub fn post_notes(person: TestClient, id: Str, count: Int) {
  for _ in 0..count { person.send(Server.history.add_note(id, "Hello")) }
}

// Each save adds a joist at 1' or takes it away again.
pub fn change_joists(framer: TestClient, id: Str, count: Int) {
  saved = framer.send(Server.decks.get(id)).plan.frame
  frames = [copy saved, Frame { joists: plan_of(20, 4, joists: [12]).frame.joists + saved.joists }]
  for i in 0..count {
    framer.send(Server.layers.save_frame(id, frames[i % 2], frames[(i + 1) % 2]))
  }
}

// They make the changes on a new deck of their own.
pub fn make_changes(person: TestClient, count: Int) {
  change_joists(person, start_own_deck(person), count)
}

pub fn until_midnight() -> Duration { Duration.from_ms(86_400_000 - checkpoint().at % 86_400_000) }

test "an account starts 50 decks in a day, whatever it deletes and through a restart"
    with scenarios {
  play(() => {
    (ann, bo) = (joined("Ann"), joined("Bo"))
    (kept, deleted) = (start_own_deck(ann), start_own_deck(ann))
    start_decks(ann, 48)
    expect start_own_deck(ann) fails e and e.message == no_more_decks

    ann.send(Server.decks.delete(deleted, Seen.of(ann.send(Server.decks.get(deleted)).standing)))
    kill()
    start([])
    expect start_own_deck(ann) fails e and e.message == no_more_decks
    expect ann.send(Server.decks.start(details("Tiny", 1, 4), none)) fails e
      and e.message == "Enter a width from 4' to 60'."
    _ = start_own_deck(bo)
    post_notes(ann, kept, 1)

    move_clock(until_midnight() - 1s)
    expect start_own_deck(ann) fails e and e.message == no_more_decks
    move_clock(1s)
    start_decks(ann, 50)
    expect start_own_deck(ann) fails e and e.message == no_more_decks
  })
}

test "of several calls at once, only as many as the limit allows get through" with scenarios {
  play(() => {
    ann = joined("Ann")
    start_decks(ann, 47)
    starting = Server.decks.start(details("Elm Street", 20, 4), none)
    replies = tasks.map_index(8, _ => ann.post_call(starting))
    expect replies.count(it => it.status() == 200) == 3
    expect replies.count(it => it.contains(no_more_decks)) == 5
  })
}

test "at the limit of changes, a homeowner can still take back an approval, and leave"
    with scenarios {
  set_time_limit(3m)
  play(() => {
    team = new_team()
    team.draw()
    make_changes(team.homeowner, 1_998)  // Her first was to accept.
    team.approve()
    team.approve()  // It's already approved, so this changes nothing.

    team.withdraw()
    latest = team.lines(team.homeowner)[0]
    expect latest.name == "Hana" and latest.what is :withdrew
    expect team.approve() fails e and e.message == no_more_changes
    expect not team.is_approved()
    team.leave(team.homeowner)
    expect team.deck().seats[2].holder is none
  })
}

test "a builder who is at all three limits can still run a deck, but not resize it" with scenarios {
  set_time_limit(3m)
  play(() => {
    team = new_team()
    (bea, id, was) = (copy team.builder, copy team.id, team.deck().details)
    make_changes(bea, 2_000)
    start_decks(bea, 48)
    post_notes(bea, id, 200)
    expect start_own_deck(bea) fails e and e.message == no_more_decks
    expect post_notes(bea, id, 1) fails e and e.message == no_more_notes
    expect team.change_details(details("Ash Lane", 16, 4)) fails e and e.message == no_more_changes
    expect team.deck().details == was

    team.rename("Ash Lane")
    expect team.deck().details.name == "Ash Lane"
    team.remove(:framer)
    _ = invitation_code(bea, id, :framer)
    bea.send(Server.crew.cancel_invitation(id, :framer))
    team.delete()
    expect team.deck() fails e and e.kind is :not_found
  })
}

test "someone at the limit of changes doesn't use up a link, or learn of a deck" with scenarios {
  set_time_limit(3m)
  play(() => {
    (ann, bo, cy) = (joined("Ann"), joined("Bo"), joined("Cy"))
    id = start_own_deck(ann)
    code = invitation_code(ann, id, :homeowner)
    make_changes(bo, 2_000)
    expect bo.send(Server.crew.offer(code)).part == :homeowner
    expect bo.send(Server.crew.accept(code)) fails e and e.message == no_more_changes
    expect bo.send(Server.decks.get(id)) fails e and e.kind is :not_found
    expect cy.send(Server.crew.accept(code)) == id

    frame = plan_of(20, 4, joists: [48]).frame
    real = bo.post_call(Server.layers.save_frame(id, Frame {}, frame))
    made_up = bo.post_call(Server.layers.save_frame("made-up", Frame {}, frame))
    expect real.status() == 404 and (real.status(), real.body) == (made_up.status(), made_up.body)
  })
}
