// Who may see and do what. Decks are private rows, so queries and mutations can only get one from
// these functions.
import server/backend { User }
import server/private_rows { Private }
import ./deck { Deck }

// Returns none unless the user is on this deck.
pub fn open(user: User, stored: Private<Deck>) -> Deck? {
  claim if result is some(found) { found.includes(user.id) }

  found = try stored.read(private_rows.read_as(stored.owner))
  if found.includes(user.id) { found } else { none }
}
