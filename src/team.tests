// A deck with someone in each part, for scenes to start from.
import calls { Edit, Seen }
import test_tabs { BrowserTab }
import server/scenarios { TestClient }
import ../share/lengths { Feet, foot }
import ../share/parts { Part }
import ../share/plan { Boards, joint_at, plan_of, porch }
import ../share/prices { PriceList, alder_prices, cedar, porch_prices }
import ../share/quotes
import ./account { joined }
import ./approval
import ./crew
import ./deck { DeckName }
import ./decks { Details, ShownDeck }
import ./layers
import ./pricing

pub data Team {
  id: Text,
  builder: TestClient,
  framer: TestClient,
  finisher: TestClient,
  homeowner: TestClient,
}

pub fn details(name: DeckName, width_feet: Size, depth_feet: Size) -> Details {
  Details {
    name,
    width: Feet { length: width_feet * foot },
    depth: Feet { length: depth_feet * foot },
  }
}

// The usual deck is 20' by 4', and has nine rows.
pub fn new_team(width_feet: Size = 20, depth_feet: Size = 4) -> Team {
  builder = joined("Bea")
  id = builder.send(Server.decks.start(details("Alder Street", width_feet, depth_feet), none))
  Team {
    framer: seated(builder, id, :framer, "Fred"),
    finisher: seated(builder, id, :finisher, "Fin"),
    homeowner: seated(builder, id, :homeowner, "Hana"),
    id,
    builder,
  }
}

pub fn invitation_code(builder: TestClient, id: Str, part: Part) -> Text {
  builder.send(Server.crew.invite(id, part))
  builder.send(Server.decks.get(id)).seats[Int(part)].invitation?.code
    else panic("it was just made")
}

pub fn seated(builder: TestClient, id: Str, part: Part, name: Str) -> TestClient {
  person = joined(name)
  _ = person.send(Server.crew.accept(invitation_code(builder, id, part)))
  person
}

pub fn Team.deck(self) -> ShownDeck { @builder.send(Server.decks.get(@id)) }

pub fn Team.holder(self, part: Part) -> crew.Holder {
  @deck().seats[Int(part)].holder else panic("that part is empty")
}

// The joists' positions are in inches.
pub fn Team.save_joists(self, joists: [Int]) {
  frame = plan_of(60, 60, joists: joists).frame
  @framer.send(Server.layers.save_frame(@id, @deck().plan.frame, frame))
}

// Each joint is a row and a position in inches.
pub fn Team.save_joints(self, joints: [(Int, Int)]) {
  saved = @deck().plan.boards
  boards = Boards { ..saved, joints: joints.map(((row, at)) => joint_at(row, at)) }
  @finisher.send(Server.layers.save_boards(@id, saved, boards))
}

// Gives the usual deck a plan that can be approved. Its joists are 24" apart, and its rows have a
// joint at 4', 16', 4' and so on.
pub fn Team.draw(self) {
  @save_joists(List.filled_by(9, i => 24 * (i + 1)))
  @save_joints(List.filled_by(9, i => (i + 1, if i % 2 == 0 { 48 } else { 192 })))
}

pub fn Team.save_boards(self, boards: Boards) {
  @finisher.send(Server.layers.save_boards(@id, @deck().plan.boards, boards))
}

// A deck that's ready and priced, at $444.36.
pub fn porch_team() -> Team {
  team = new_team(12, 8)
  team.framer.send(Server.layers.save_frame(team.id, team.deck().plan.frame, porch().frame))
  team.save_boards(porch().boards)
  team.save_prices(porch_prices())
  team
}

// Porch and Alder Street, which have the same people. Porch is at $444.36.
pub fn two_decks() -> (Team, Team) {
  team = porch_team()
  team.rename("Porch")
  team.save_prices(PriceList {
    ..porch_prices(),
    boards: [cedar(8, 12_00, 3), cedar(12, 18_50, 4)],
  })

  id = team.builder.send(Server.decks.start(details("Alder Street", 20, 4), none))
  alder = Team { ..team, id }
  alder.seat(alder.framer, :framer)
  alder.seat(alder.finisher, :finisher)
  alder.seat(alder.homeowner, :homeowner)
  alder.save_prices(alder_prices())
  (team, alder)
}

pub fn Team.seat(self, person: TestClient, part: Part) {
  _ = person.send(Server.crew.accept(invitation_code(@builder, @id, part)))
}

pub fn Team.remove(self, part: Part) {
  @builder.send(Server.crew.remove(@id, Seen.of(@holder(part))))
}

pub fn Team.change_details(self, changed: Details) {
  _ = @builder.send(Server.decks.update(@id, Edit.of(@deck().details, changed)))
}

pub fn Team.rename(self, name: DeckName) { @change_details(Details { ..@deck().details, name }) }

pub fn Team.delete(self) {
  @builder.send(Server.decks.delete(@id, Seen.of(@deck().standing)))
}

// The builder agrees to cancel whatever approval there is.
pub fn Team.save_prices(self, prices: PriceList, copied_from: Text? = none) {
  shown = @deck()
  asked_about = shown.standing.approval_count
  @builder.send(Server.pricing.save(@id, shown.prices, prices, asked_about, copied_from))
}

// What the page sends with Approve.
pub fn proposal(shown: ShownDeck) -> approval.Proposal {
  total = quotes.total_of(shown.plan, shown.prices)
  approval.Proposal { standing: shown.standing, prices_version: shown.prices_version, total }
}

pub fn Team.approve(self) {
  @homeowner.send(Server.approval.approve(@id, Seen.of(proposal(@deck()))))
}

pub fn Team.withdraw(self) {
  @homeowner.send(Server.approval.withdraw(@id, Seen.of(@deck().standing)))
}

pub fn Team.is_approved(self) -> Bool { @deck().standing.approved_at is not none }

pub fn Team.open(self, person: TestClient) -> BrowserTab { person.open_tab("/decks/{@id}") }
pub fn Team.open_cuts(self, person: TestClient) -> BrowserTab { @open_at(person, "cuts") }
pub fn Team.open_prices(self, person: TestClient) -> BrowserTab { @open_at(person, "prices") }
pub fn Team.open_history(self, person: TestClient) -> BrowserTab { @open_at(person, "history") }

fn Team.open_at(self, person: TestClient, tab: Str) -> BrowserTab {
  person.open_tab("/decks/{@id}?tab={tab}")
}
