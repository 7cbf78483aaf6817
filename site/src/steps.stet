// The games that Undo and Redo bring back, and which of them Start over made.
import extra/undo
import ./game { Game }

// Erasing the last label leaves a blank game too, so a clearing has to be marked.
data Version { game: Game, is_clearing: Bool }

pub type Steps { history: undo.History<Version>, is_at_clearing: Bool = false }

pub fn Steps.new() -> Steps { Steps { history: undo.History<Version>.new() } }

pub fn Steps.can_undo(self) -> Bool { @history.can_undo() }
pub fn Steps.can_redo(self) -> Bool { @history.can_redo() }

pub fn Steps.record(edit self, take before: Game, is_clearing: Bool) {
  @history.record(Version { game: before, is_clearing: replace(edit @is_at_clearing, is_clearing) })
}

pub fn Steps.undo(edit self, edit game: Game) -> Bool {
  var version = Version { game, is_clearing: @is_at_clearing }
  has_moved = @history.undo(edit version)
  (game, @is_at_clearing) = (version.game, version.is_clearing)
  has_moved
}

pub fn Steps.redo(edit self, edit game: Game) -> Bool {
  var version = Version { game, is_clearing: @is_at_clearing }
  has_moved = @history.redo(edit version)
  (game, @is_at_clearing) = (version.game, version.is_clearing)
  has_moved
}

// A History can't be looked into, so this takes the step and takes it back.
pub fn Steps.would_redo_clearing(edit self, game: Game) -> Bool {
  var version = Version { game, is_clearing: @is_at_clearing }
  if not @history.redo(edit version) { return false }
  is_clearing = version.is_clearing
  @history.undo(edit version)
  is_clearing
}
