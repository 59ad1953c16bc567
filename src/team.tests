// A deck with someone in each part, for scenes to start from.
import server/scenarios { TestClient }
import ../share/lengths { Feet, foot }
import ../share/parts { Part }
import ./account { joined }
import ./crew
import ./deck { DeckName }
import ./decks { Details, ShownDeck }

pub data Team {
  id: Text,
  builder: TestClient,
  framer: TestClient,
  finisher: TestClient,
  homeowner: TestClient,
}

pub fn details(name: DeckName, width_feet: Size, depth_feet: Size) -> Details {
  Details {
    name,
    width: Feet { length: width_feet * foot },
    depth: Feet { length: depth_feet * foot },
  }
}

// The usual deck is 20' by 4', and has nine rows.
pub fn new_team(width_feet: Size = 20, depth_feet: Size = 4) -> Team {
  builder = joined("Bea")
  id = builder.send(Server.decks.start(details("Alder Street", width_feet, depth_feet), none))
  Team {
    framer: seated(builder, id, :framer, "Fred"),
    finisher: seated(builder, id, :finisher, "Fin"),
    homeowner: seated(builder, id, :homeowner, "Hana"),
    id,
    builder,
  }
}

pub fn invitation_code(builder: TestClient, id: Str, part: Part) -> Text {
  builder.send(Server.crew.invite(id, part))
  builder.send(Server.decks.get(id)).seats[Int(part)].invitation?.code
    else panic("it was just made")
}

pub fn seated(builder: TestClient, id: Str, part: Part, name: Str) -> TestClient {
  person = joined(name)
  _ = person.send(Server.crew.accept(invitation_code(builder, id, part)))
  person
}

pub fn Team.deck(self) -> ShownDeck { @builder.send(Server.decks.get(@id)) }

pub fn Team.holder(self, part: Part) -> crew.Holder {
  @deck().seats[Int(part)].holder else panic("that part is empty")
}
