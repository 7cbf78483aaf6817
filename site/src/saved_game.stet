// One atoll's game, with its steps for Undo. Every change is saved, and other tabs' are followed.
import storage
import ./game { Game }
import ./level { Atoll }
import ./notes { Notes }
import ./setter
import ./steps { Steps }

pub helper saved_game(atoll: Atoll, on.outside_change) {
  live notes = storage.slot("notes/{atoll.code()}", Notes {}, on.outside_change: follow_other_tab())

  var steps = Steps(@notes.value.resume(setter.set(atoll)))

  pub live can_undo = @steps.can_undo()
  pub live can_redo = @steps.can_redo()

  pub fn game() -> Game { @steps.game() }

  pub fn move_to(take next: Game, is_cleared: Bool) {
    @steps.move_to(next, is_cleared)
    save()
  }

  pub fn undo() {
    if @steps.undo() { save() }
  }

  pub fn redo() {
    if @steps.redo() { save() }
  }

  pub fn would_redo_clearing() -> Bool { @steps.would_redo_clearing() }

  fn save() { @notes.set(Notes.of(@steps.game())) }

  // Undo would erase the other tab's work, so its steps go.
  fn follow_other_tab() {
    @steps = Steps(@notes.value.resume(@steps.game().puzzle))
    on.outside_change()
  }
}
