// What one account has added in one day, over all decks, as it's saved.
pub data Tally { decks: Int = 0, notes: Int = 0, changes: Int = 0 }
