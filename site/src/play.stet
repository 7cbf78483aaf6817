// What each press does to an atoll that's being played.
//
// - `effect_of` says what a press on the section does.
// - The tools, the log and the keys that paint begin with `interrupt`. That ends a drag, a replay,
//   a remark and a double click on a tool. The replay's own controls and the help don't interrupt.
// - `FirstPress`, in press.stet, says which presses are ignored as the rest of a double click.
import widgets/dialog
import ./advice { advice }
import ./game { Game }
import ./growth { Sinking }
import ./hand { hand }
import ./hints { next_hint }
import ./layout { Square }
import ./level { Atoll }
import ./marks { Marks }
import ./press { DoubleClicks, Press }
import ./puzzle { Place }
import ./replay { replay }
import ./saved_game { saved_game }
import ./score { score }
import ./sinking_log { logged_sea }
import ./stroke { Brush }
import ./strokes { strokes }
import ./tally { Miss }
import ./voyage
import ./words

pub type Tool = fill | hint

// What a press on the section does. After a win, all it can do is call off the replay that's due.
type SectionPress = is_ignored | ends_replay | calls_off_replay | paints

pub helper play(atoll: Atoll) {
  live saved = saved_game(atoll, on.outside_change: follow_other_tab())
  live scoring = score(atoll)
  live painter = strokes()
  live adviser = advice()

  // A move changes this copy, and then calls `record`. So it's ahead of the saved game in a stroke.
  pub var game = @saved.game()
  pub live settled = @game.settled()
  pub live is_solved = @game.is_solved()

  live held = hand(atoll.level.ages, @settled)
  pub live past = replay(@settled)
  pub var marks = Marks()
  var double_clicks = DoubleClicks()

  // The views read these here, so that they can't change those helpers without an `interrupt`.
  pub live can_undo = @saved.can_undo
  pub live can_redo = @saved.can_redo
  pub live tally = @scoring.tally
  pub live has_star = @scoring.has_star
  pub live notice = @adviser.notice(@game, @painter.stroke)
  pub live is_erasing = @held.is_erasing
  pub live is_pencil_on = @held.is_pencil_on
  pub live held_age = @held.held_age

  pub live held_sea = if @held_age is some(age) {
    logged_sea(@game.log, @game.puzzle.survey.sea, age)
  } else {
    none
  }

  task remember_visit { voyage.visit(atoll) }

  // If the tick of an old win was lost, winning again mustn't pass for the first time.
  task restore_tick {
    if @is_solved { voyage.record_solved(atoll) }
  }

  pub fn choose_age(age: Int) {
    interrupt()
    @held.choose_age(age)
  }

  pub fn toggle_eraser() {
    interrupt()
    @held.toggle_eraser()
  }

  pub fn flip_pencil_switch() {
    interrupt()
    @held.flip_pencil_switch()
  }

  pub fn press_number(age: Int, sinking: Sinking) {
    if @is_pencil_on { toggle_pencil(age, sinking) } else { log_sinking(age, sinking) }
  }

  // Choosing the number that's already in the log takes it out.
  fn log_sinking(age: Int, sinking: Sinking) {
    choose_age(age)
    entry = if @game.log[age - 1] == sinking { none } else { some(sinking) }
    @game.write_log(age, entry)
    record()
  }

  pub fn toggle_pencil(age: Int, sinking: Sinking) {
    // A right click reaches a button even when it's disabled.
    if age <= @settled { return }
    interrupt()
    @marks.toggle_pencil(age, sinking)
  }

  pub fn note_dialog_press(press: Press) { @double_clicks.begin(:in_dialog, press) }

  pub fn press_section(pointer: Int, square: Square, press: Press) {
    match effect_of(pointer, press) {
      :is_ignored => {}
      :ends_replay => {
        @past.end()
        @double_clicks.begin(:ending_replay, press)
      }
      :calls_off_replay => @past.end()
      :paints => begin_stroke(pointer, square)
    }
  }

  fn effect_of(pointer: Int, press: Press) -> SectionPress {
    if @double_clicks.is_rest_of(:in_dialog, press) { return :is_ignored }
    if @past.is_showing { return :ends_replay }
    if @is_solved { return :calls_off_replay }
    if @double_clicks.is_rest_of(:ending_replay, press) { return :is_ignored }
    if @painter.is_held_by_another(pointer) { :is_ignored } else { :paints }
  }

  fn begin_stroke(pointer: Int, square: Square) {
    // If this pointer is still making a stroke, its release was missed.
    end_stroke(pointer)
    forget_last_press()
    brush = @held.brush
    @adviser.report(@painter.begin(edit @game, pointer, brush, square))
  }

  pub fn extend_stroke(pointer: Int, square: Square) {
    // Editing the game makes the views check it again, which is too much for every mouse move.
    if @painter.is_moved_by(pointer, square) {
      @adviser.report(@painter.extend(edit @game, square))
    }
  }

  pub fn end_stroke(pointer: Int) {
    ended = @painter.release(pointer) else return
    @adviser.report(ended.finish(edit @game))
    record()
  }

  // The browser has taken the gesture for itself, as it does to scroll.
  pub fn cancel_stroke(pointer: Int) {
    if @painter.release(pointer) is none { return }
    @game = @saved.game()
    @adviser.drop_remark()
  }

  // The keyboard paints and erases one block at a time.
  pub fn paint_block(place: Place) { change_block(place, @held.brush) }
  pub fn erase_block(place: Place) { change_block(place, :eraser) }

  fn change_block(place: Place, brush: Brush) {
    if not interrupt_to_paint() { return }
    @adviser.report(brush.apply(edit @game, place))
    record()
  }

  // A key has no press, and always acts.
  pub fn click_tool(tool: Tool, press: Press?) {
    if press is some(it) and @double_clicks.is_rest_of(:on_tool, it) { return }
    match tool {
      :fill => fill()
      :hint => give_hint()
    }

    if press is some(it) { @double_clicks.begin(:on_tool, it) }
  }

  pub fn fill() {
    if not interrupt_to_paint() { return }
    open_age = @settled + 1
    if @game.fill() is some(refusal) {
      @adviser.show_remark(words.fill_refusal_notice(refusal, open_age))
      return
    }

    @adviser.drop_hint()
    if @settled < open_age and @game.log[open_age - 1] is some(sinking) {
      @marks.rule_out(open_age, sinking)
      @scoring.count_miss(Miss { age: open_age, sinking })
      @adviser.show_remark(words.miss_notice(open_age, sinking))
    }

    record()
  }

  pub fn give_hint() {
    interrupt()
    open_age = @settled + 1
    found = next_hint(@game, @marks.crossed_out(open_age)) else return
    if found is :rule_out(sinking, _) { @marks.rule_out(open_age, sinking) }
    if @adviser.hint != found { @scoring.count_hint() }
    @held.choose_age(open_age)
    @adviser.show_hint(found)
  }

  pub fn undo() {
    interrupt()
    if not @can_undo { return }
    @saved.undo()
    finish_move(replace(edit @game, @saved.game()))
  }

  pub action redo() {
    skip if running

    interrupt()
    if @saved.would_redo_clearing() and not await agrees_to_clear() { return }
    if not @can_redo { return }
    @saved.redo()
    finish_move(replace(edit @game, @saved.game()))
  }

  pub action start_over() {
    skip if running

    interrupt()
    if not @game.has_work() or await agrees_to_clear() { clear() }
  }

  fn clear() {
    choose_age(1)
    @marks = Marks()
    @adviser.drop_hint()
    @game = Game(@game.puzzle)
    record(is_cleared: true)
  }

  // A stroke keeps what it has painted. The replay ends afterward, since that stroke may have won.
  fn interrupt() {
    if @painter.cut_short() is not none { record() }
    @past.end()
    forget_last_press()
  }

  // Returns whether Fill or a key may go on to paint, which it may not if it has ended a replay.
  fn interrupt_to_paint() -> Bool {
    was_replaying = @past.is_showing
    interrupt()
    not was_replaying and not @is_solved
  }

  fn forget_last_press() {
    @adviser.drop_remark()
    @double_clicks.note_move()
  }

  fn record(is_cleared: Bool = false) {
    before = @saved.game()
    if @game == before { return }
    @saved.move_to(@game, is_cleared)
    finish_move(before)

    // The wait lets the last age finish setting.
    if @is_solved { @past.run(2s) }
  }

  fn finish_move(before: Game) {
    @adviser.follow_move(before, @game)
    voyage.visit(atoll)
    if @is_solved { @scoring.count_win() }
  }

  // A question, a stroke or a hint would be about a game that has gone.
  fn follow_other_tab() {
    start_over.stop()
    redo.stop()
    _ = @painter.cut_short()
    @game = @saved.game()
    @adviser.drop_hint()
    interrupt()
  }
}

fn agrees_to_clear() -> Bool {
  await dialog.confirm(
    "Start this atoll over?",
    detail: "That clears your labels and your log.",
    accept: "Clear it",
    decline: "Keep playing",
    is_destructive: true,
  )
}
