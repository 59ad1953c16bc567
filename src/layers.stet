// Saving the framer's joists and the finisher's boards. Each sends their whole layer, with the one
// that their draft began from, so neither can undo the other's work or their own from another
// screen.
import calls
import server/backend { User }
import ../share/plan { Boards, Frame, Plan }
import ./access
import ./state { State }

export mutation save_frame(user: User, edit db: State, id: Text, began_from: Frame, frame: Frame) {
  var saved = access.deck(db, user, id, :change_joists)
  if saved.plan.frame != began_from { fail saved_elsewhere("joists") }
  saved.revise(Plan { ..saved.plan, frame })
  db.put_deck(id, saved)
}

export mutation save_boards(
  user: User,
  edit db: State,
  id: Text,
  began_from: Boards,
  boards: Boards,
) {
  var saved = access.deck(db, user, id, :change_boards)
  if saved.plan.boards != began_from { fail saved_elsewhere("boards") }
  saved.revise(Plan { ..saved.plan, boards })
  db.put_deck(id, saved)
}

fn saved_elsewhere(layer: Str) -> calls.CallError {
  calls.invalid(
    "The {layer} have been saved from another screen since you began, so yours weren't saved."
  )
}
