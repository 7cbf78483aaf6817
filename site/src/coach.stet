// The strip under the section, with what to do next and the tools for doing it.
import icons { Icon }
import ./play { play }
import ./words

pub view Coach(session: play) {
  <div class="coach">
    <p role="status" class.refused={session.notice is not none}>
      if session.notice is some(notice) {
        {notice}
      } else {
        <strong>{words.progress(session.game)}</strong>" {words.next_step(session.game)}"
      }
    </p>
    <Tools session={session}/>
  </div>
}

view Tools(session: play) {
  <div class="tools" role="group" aria-label="Tools">
    <button class="ghost" aria-pressed={session.is_erasing} on.click={session.toggle_eraser()}>
      <Icon name={icons.eraser}/>"Erase"
    </button>
    <button
      class="ghost icon"
      aria-label="Undo"
      data-tip="Undo"
      disabled={not session.can_undo}
      on.click={session.go_back()}
    >
      <Icon name={icons.undo_2}/>
    </button>
    <button
      class="ghost icon"
      aria-label="Redo"
      data-tip="Redo"
      disabled={not session.can_redo}
      on.click={session.go_forward()}
    >
      <Icon name={icons.redo_2}/>
    </button>
  </div>
}
