// Where the framer or the finisher has typed that a joist or a joint should go.
import calls
import ../../share/lengths { Inches }
import ../../share/plan { Position }

pub fn position_of(typed: Inches) -> Position {
  Position.of(typed.length) else fail calls.invalid("That's off the deck.")
}
