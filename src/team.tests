// A deck with someone in each part, for scenes to start from. A test makes a call itself only if
// that call is what it tests, and otherwise uses these.
import calls { Edit, Seen }
import test_tabs { BrowserTab }
import server/scenarios { TestClient }
import ../share/lengths { Feet, foot }
import ../share/parts { Part }
import ../share/plan { Boards, Frame, joint_at, joists_every, plan_of, porch }
import ../share/prices { PriceList, alder_prices, cedar, porch_prices }
import ../share/quotes
import ./account { joined }
import ./approval
import ./crew
import ./deck { DeckName }
import ./decks { Details, ShownDeck }
import ./history
import ./layers
import ./pricing

pub data Team {
  id: Text,
  builder: TestClient,
  framer: TestClient,
  finisher: TestClient,
  homeowner: TestClient,
}

pub fn details(name: DeckName, width_feet: Size, depth_feet: Size) -> Details {
  Details {
    name,
    width: Feet { length: width_feet * foot },
    depth: Feet { length: depth_feet * foot },
  }
}

// Returns its id. The usual deck is 20' by 4', and has nine rows.
pub fn start_deck(
  builder: TestClient,
  name: DeckName = "Alder Street",
  width_feet: Size = 20,
  depth_feet: Size = 4,
  part: Part? = none,
) -> Text {
  builder.send(Server.decks.start(details(name, width_feet, depth_feet), part))
}

pub fn new_team(width_feet: Size = 20, depth_feet: Size = 4) -> Team {
  builder = joined("Bea")
  team_for(builder, start_deck(builder, "Alder Street", width_feet, depth_feet))
}

// Gives each part to a new account. A second team needs a `suffix` for its names.
pub fn team_for(builder: TestClient, id: Str, suffix: Str = "") -> Team {
  Team {
    framer: seated(builder, id, :framer, "Fred{suffix}"),
    finisher: seated(builder, id, :finisher, "Fin{suffix}"),
    homeowner: seated(builder, id, :homeowner, "Hana{suffix}"),
    id,
    builder,
  }
}

// Nobody but `builder` is on it, until they're seated.
pub fn Team.another_deck(
  self,
  builder: TestClient,
  name: DeckName,
  width_feet: Size,
  depth_feet: Size,
) -> Team {
  Team { ..self, builder, id: start_deck(builder, name, width_feet, depth_feet) }
}

pub fn invitation_code(builder: TestClient, id: Str, part: Part) -> Text {
  builder.send(Server.crew.invite(id, part))
  builder.send(Server.decks.get(id)).seats[Int(part)].invitation?.code
    else panic("it was just made")
}

pub fn give_part(builder: TestClient, id: Str, part: Part, person: TestClient) {
  _ = person.send(Server.crew.accept(invitation_code(builder, id, part)))
}

pub fn seated(builder: TestClient, id: Str, part: Part, name: Str) -> TestClient {
  person = joined(name)
  give_part(builder, id, part, person)
  person
}

pub fn Team.everyone(self) -> List<TestClient> { [@builder, @framer, @finisher, @homeowner] }

pub fn Team.deck(self) -> ShownDeck { @builder.send(Server.decks.get(@id)) }

// The newest page of its history, as `reader` gets it.
pub fn Team.lines(self, reader: TestClient) -> List<history.Entry> {
  reader.send(Server.history.list(@id, none)).entries
}

pub fn Team.holder(self, part: Part) -> crew.Holder {
  @deck().seats[Int(part)].holder else panic("that part is empty")
}

pub fn Team.save_frame(self, frame: Frame) {
  @framer.send(Server.layers.save_frame(@id, @deck().plan.frame, frame))
}

pub fn Team.save_boards(self, boards: Boards) {
  @finisher.send(Server.layers.save_boards(@id, @deck().plan.boards, boards))
}

// The joists' positions are in inches.
pub fn Team.save_joists(self, joists: [Int]) { @save_frame(plan_of(60, 60, joists: joists).frame) }

// Each joint is a row and a position in inches.
pub fn Team.save_joints(self, joints: [(Int, Int)]) {
  @save_boards(Boards {
    ..@deck().plan.boards,
    joints: joints.map(((row, at)) => joint_at(row, at)),
  })
}

// Gives the usual deck a plan that can be approved. Its joists are 24" apart, and its rows have a
// joint at 4', 16', 4' and so on.
pub fn Team.draw(self) {
  @save_joists(joists_every(24, 9))
  @save_joints(List.filled_by(9, i => (i + 1, if i % 2 == 0 { 48 } else { 192 })))
}

// A deck that's ready and priced, at $444.36.
pub fn porch_team() -> Team {
  team = new_team(12, 8)
  team.save_frame(porch().frame)
  team.save_boards(porch().boards)
  team.save_prices(porch_prices())
  team
}

// Porch and Alder Street, which have the same people. Porch is at $444.36.
pub fn two_decks() -> (Team, Team) {
  team = porch_team()
  team.rename("Porch")
  team.save_prices(PriceList {
    ..porch_prices(),
    boards: [cedar(8, 12_00, 3), cedar(12, 18_50, 4)],
  })

  alder = team.another_deck(team.builder, "Alder Street", 20, 4)
  alder.seat(alder.framer, :framer)
  alder.seat(alder.finisher, :finisher)
  alder.seat(alder.homeowner, :homeowner)
  alder.save_prices(alder_prices())
  (team, alder)
}

pub fn Team.seat(self, person: TestClient, part: Part) { give_part(@builder, @id, part, person) }

pub fn Team.leave(self, person: TestClient) { person.send(Server.crew.leave(@id)) }

pub fn Team.remove(self, part: Part) {
  @builder.send(Server.crew.remove(@id, Seen.of(@holder(part))))
}

pub fn Team.change_details(self, changed: Details) {
  _ = @builder.send(Server.decks.update(@id, Edit.of(@deck().details, changed)))
}

pub fn Team.rename(self, name: DeckName) { @change_details(Details { ..@deck().details, name }) }

pub fn Team.delete(self) {
  @builder.send(Server.decks.delete(@id, Seen.of(@deck().standing)))
}

// The builder agrees to cancel whatever approval there is.
pub fn Team.save_prices(self, prices: PriceList, copied_from: Text? = none) {
  shown = @deck()
  asked_about = shown.standing.approval_count
  @builder.send(Server.pricing.save(@id, shown.prices, prices, asked_about, copied_from))
}

// What the page sends with Approve.
pub fn proposal(shown: ShownDeck) -> approval.Proposal {
  total = quotes.total_of(shown.plan, shown.prices)
  approval.Proposal { standing: shown.standing, prices_version: shown.prices_version, total }
}

pub fn Team.approve(self) {
  @homeowner.send(Server.approval.approve(@id, Seen.of(proposal(@deck()))))
}

pub fn Team.withdraw(self) {
  @homeowner.send(Server.approval.withdraw(@id, Seen.of(@deck().standing)))
}

pub fn Team.add_note(self, person: TestClient, note: Str) {
  person.send(Server.history.add_note(@id, note))
}

pub fn Team.is_approved(self) -> Bool { @deck().standing.approved_at is not none }

pub fn Team.open(self, person: TestClient) -> BrowserTab { person.open_tab("/decks/{@id}") }
pub fn Team.open_cuts(self, person: TestClient) -> BrowserTab { @open_at(person, "cuts") }
pub fn Team.open_prices(self, person: TestClient) -> BrowserTab { @open_at(person, "prices") }
pub fn Team.open_history(self, person: TestClient) -> BrowserTab { @open_at(person, "history") }

fn Team.open_at(self, person: TestClient, tab: Str) -> BrowserTab {
  person.open_tab("/decks/{@id}?tab={tab}")
}
