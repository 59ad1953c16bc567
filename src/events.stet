// A line of a deck's history, as it's saved.
import ../share/parts { Part }
import ../share/plan { Outline }

pub type NoteText = Text
  where not it.is_blank() and it.char_count() <= 1_000, "Write a note of up to 1,000 characters."

pub type Happening =
  | started
  | resized(Outline)
  | joined(Part)
  | left(Part)
  | removed(Part)
  | saved_joists(count: Int)
  | saved_boards(joint_count: Int)
  | approved
  | withdrew
  | note(NoteText)
  | saved_prices

// `revision` is the plan's, once this had happened.
pub data Event {
  user_id: Text,
  at: Moment,
  what: Happening,
  revision: Int,
  ended_approval: Bool = false,
  approved_total: Int? = none,  // This is for an approval that covers a price.
}
