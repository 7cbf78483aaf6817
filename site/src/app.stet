// The page, which shows the atoll that its address names, or else the last one opened or played.
import router
import widgets/dialog
import widgets/shortcuts
import widgets/tooltips
import ./coach { Coach }
import ./commands { Action }
import ./game { Game }
import ./help { HelpDialog, RulesCard }
import ./level { Atoll }
import ./log_panel { LogPanel }
import ./lookout { Lookout }
import ./masthead { Masthead }
import ./play { play }
import ./press { Press }
import ./section { Section }
import ./steps { Steps }
import ./voyage

// Start over only clears work when the player has agreed to that, and so does Redo of it.
claim before play.play.clear() { Game.has_work returned false or dialog.confirm returned true }

claim before Steps.redo(_) {
  Steps.would_redo_clearing returned false or dialog.confirm returned true
}

view Page() {
  // This is read once, so that another tab's travels don't move this one.
  var resumed = voyage.last_visited()

  live atoll = Atoll.from_code(router.query("atoll") else "") else @resumed

  <AtollPage key={@atoll.code()} atoll={@atoll}/>
}

view AtollPage(atoll: Atoll) {
  var is_helping = false
  var listener = shortcuts.Listener()

  live session = play(atoll)
  live keys = commands.general + commands.for_ages(atoll.level.ages)

  fn press(key: KeyEvent) {
    chosen = @listener.press(key, @keys) else return
    if key.repeat and not chosen.repeats_while_held() { return }
    match chosen {
      :pick_age(age) => @session.choose_age(age)
      :erase => @session.toggle_eraser()
      :pencil => @session.flip_pencil_switch()
      :fill => @session.fill()
      :hint => @session.give_hint()
      :undo => @session.undo()
      :redo => @session.redo()
      :help => @is_helping = true
    }
  }

  <div class="page" on.keydown={press(event)}>
    <title>"{atoll.level.label} no. {atoll.number} · Cores From an Atoll"</title>
    <Masthead atoll={atoll} has_star={@session.has_star}/>
    <main class="desk">
      <div class="drawing">
        <Section session={@session}/>
        <Coach session={@session} atoll={atoll}/>
      </div>
      <div class="margin">
        <Lookout session={@session} atoll={atoll}/>
        <LogPanel session={@session}/>
        <RulesCard on.more={@is_helping = true}/>
      </div>
    </main>
    if @is_helping {
      <HelpDialog
        on.close={@is_helping = false}
        on.pointerdown={@session.note_dialog_press(Press.of(event))}
      />
    }
    <div style.display="contents" on.pointerdown={@session.note_dialog_press(Press.of(event))}>
      <dialog.ConfirmDialog/>
    </div>
    <tooltips.Tooltips/>
  </div>
}
