// What the screens call a deck's homeowner.
import ../../share/parts { Part }
import ../../src/decks { ShownDeck }

pub fn homeowner_name(deck: ShownDeck, if_none: Str = "The homeowner") -> Text {
  deck.seats[Int(Part.homeowner)].holder?.name else if_none
}
