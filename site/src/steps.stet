// A game, with the versions of it that Undo and Redo bring back.
import extra/undo
import ./game { Game }

// `is_cleared` is on the blank game that Start over made, and not on the one that it replaced.
// Being blank isn't enough to tell, since erasing the last label leaves a blank game too.
data Version { game: Game, is_cleared: Bool = false }

pub type Steps { current: Version, others: undo.History<Version> }

pub fn Steps.new(take game: Game) -> Steps {
  Steps { current: Version { game }, others: undo.History<Version>.new() }
}

pub fn Steps.game(self) -> read Game { @current.game }
pub fn Steps.can_undo(self) -> Bool { @others.can_undo() }
pub fn Steps.can_redo(self) -> Bool { @others.can_redo() }

pub fn Steps.move_to(edit self, take game: Game, is_cleared: Bool) {
  @others.record(replace(edit @current, Version { game, is_cleared }))
}

// These two return false if there's no step to take.
pub fn Steps.undo(edit self) -> Bool { @others.undo(edit @current) }
pub fn Steps.redo(edit self) -> Bool { @others.redo(edit @current) }

// A History can't be looked into, so this takes the step and takes it back.
pub fn Steps.would_redo_clearing(edit self) -> Bool {
  if not @others.redo(edit @current) { return false }
  is_cleared = @current.is_cleared
  @others.undo(edit @current)
  is_cleared
}
