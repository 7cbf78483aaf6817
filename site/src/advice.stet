// The hint that's up, and any remark on a refusal or a miss, which covers it until the next press.
import ./game { Game, Refusal }
import ./hints { Hint }
import ./stroke { Stroke }
import ./words { Notice }

pub helper advice() {
  pub var hint: Hint? = none
  var remark: Notice? = none

  pub fn notice(game: Game, stroke: Stroke?) -> Notice? {
    @remark else hint_now(game, stroke).map(it => words.hint_notice(it, game))
  }

  // A column's rings follow a stroke as it goes, and come back if it's called off.
  fn hint_now(game: Game, stroke: Stroke?) -> Hint? {
    if stroke is some(it) and @hint is some(:column(_, _, _)) {
      @hint?.after_move(it.before, game)
    } else {
      @hint
    }
  }

  pub fn show_hint(found: Hint) { @hint = found }
  pub fn drop_hint() { @hint = none }
  pub fn follow_move(before: Game, after: Game) { @hint = @hint?.after_move(before, after) }

  pub fn show_remark(said: Notice) { @remark = said }
  pub fn drop_remark() { @remark = none }

  pub fn report(refusal: Refusal?) {
    if refusal is some(it) { @remark = words.refusal_notice(it) }
  }
}
