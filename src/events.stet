// A line of a deck's history, as it's saved.
import ../share/parts { Part }
import ../share/plan { Outline }
import ./deck { DeckName }

pub type NoteText = Text
  where not it.is_blank() and it.char_count() <= 1_000, "Write a note of up to 1,000 characters."

// A deck that prices were copied from, with the name that it had when they were saved.
pub data Source { id: Text, name: DeckName }

pub type Happening =
  | started
  | resized(Outline)
  | joined(Part)
  | left(Part)
  | removed(Part)
  | saved_joists(count: Int)
  | saved_boards(joint_count: Int)
  | approved
  | withdrew
  | note(NoteText)
  | saved_prices
  | saved_copied_prices(Source)

// `revision` is the plan's, once this had happened.
pub data Event {
  user_id: Text,
  at: Moment,
  what: Happening,
  revision: Int,
  ended_approval: Bool = false,
  approved_total: Int? = none,  // This is for an approval that covers a price.
}
