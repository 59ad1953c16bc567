// A deck as it's saved.
import ../share/plan { Plan }

pub type DeckName = Text
  where not it.is_blank() and it.char_count() <= 80, "Enter a name of up to 80 characters."

pub data Deck { name: DeckName, builder_id: Text, plan: Plan }

pub fn Deck.includes(self, user_id: Str) -> Bool { @builder_id == user_id }
