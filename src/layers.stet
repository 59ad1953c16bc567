// Saving the framer's joists and the finisher's boards. Each sends their whole layer, with the one
// that their draft began from, so neither can undo the other's work or their own from another
// screen.
import calls
import server/backend { Tx, User }
import ../share/plan { Boards, Frame, Plan }
import ./access
import ./history
import ./state { State }

export mutation save_frame(
  user: User,
  edit db: State,
  edit tx: Tx,
  id: Text,
  began_from: Frame,
  frame: Frame,
) {
  before = access.deck(db, user, id, :change_joists)
  var saved = copy before
  if saved.plan.frame != began_from { fail saved_elsewhere("joists") }
  saved.revise(Plan { ..saved.plan, frame })
  history.save_change(edit db, edit tx, id, before, saved, :saved_joists(frame.joists.size))
}

export mutation save_boards(
  user: User,
  edit db: State,
  edit tx: Tx,
  id: Text,
  began_from: Boards,
  boards: Boards,
) {
  before = access.deck(db, user, id, :change_boards)
  var saved = copy before
  if saved.plan.boards != began_from { fail saved_elsewhere("boards") }
  saved.revise(Plan { ..saved.plan, boards })
  history.save_change(edit db, edit tx, id, before, saved, :saved_boards(boards.joints.size))
}

pub fn saved_elsewhere(things: Str) -> calls.CallError {
  calls.invalid(
    "The {things} have been saved from another screen since you began, so yours weren't saved."
  )
}
