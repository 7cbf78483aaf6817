// The strip under the section, with what to do next and the tools for doing it.
import icons { Icon }
import ./level { Atoll }
import ./play { Tool, play }
import ./press { Press }
import ./voyage
import ./words { Speech }

pub view Coach(session: play, atoll: Atoll) {
  <div class="panel coach">
    <p role="status">
      if session.past.age is some(age) {
        <Saying speech={words.about_age(session.game.puzzle, age)}/>
      } else if session.notice is some(notice) {
        <span class.refused={notice.is_refusal}>{notice.text}</span>
      } else {
        <Saying speech={words.about_game(session.game, session.has_star)}/>
      }
    </p>
    // This is never seen. It holds the panel's height, or the log and the section would move under
    // the pointer.
    <div class="longest" aria-hidden="true"><Saying speech={words.longest}/></div>
    <div class="tools" role="group" aria-label="Tools">
      if session.past.is_showing and not session.is_solved {
        <button on.click={session.past.end()}>"Back to the cores"</button>
      } else if not session.is_solved {
        <Tools session={session}/>
      }
      <IconButton label="Start over" on.click={session.start_over()}>
        <Icon name={icons.rotate_ccw}/>
      </IconButton>
      if session.is_solved and atoll.plus(1) is some(next) {
        <a class="button primary" href={voyage.address(next)}>
          "Sail on"<Icon name={icons.sailboat}/>
        </a>
      }
    </div>
    if session.tally is some(tally) {
      <span class="tally">"Hints {tally.hints} · Misses {tally.misses.size}"</span>
    }
  </div>
}

view Saying(speech: Speech) {
  <strong>{speech.lead}</strong>" {speech.rest}"
}

view Tools(session: play) {
  // Enter and Space make a click whose count is 0, and keys are never delayed.
  fn use(tool: Tool, click: PointerEvent) {
    session.click_tool(tool, if click.click_count == 0 { none } else { Press.of(click) })
  }

  <button class="ghost worded" on.click={use(:fill, event)}>
    <Icon name={icons.paint_bucket}/>"Fill"
  </button>
  <button class="ghost worded" on.click={use(:hint, event)}>
    <Icon name={icons.lightbulb}/>"Hint"
  </button>
  <button class="ghost worded" aria-pressed={session.is_erasing} on.click={session.toggle_eraser()}>
    <Icon name={icons.eraser}/>"Erase"
  </button>
  <IconButton label="Undo" disabled={not session.can_undo} on.click={session.undo()}>
    <Icon name={icons.undo_2}/>
  </IconButton>
  <IconButton label="Redo" disabled={not session.can_redo} on.click={session.redo()}>
    <Icon name={icons.redo_2}/>
  </IconButton>
}

view IconButton(label: Str, children: view(), ...button) {
  <button class="ghost icon" aria-label={label} data-tip={label} ...>children()</button>
}
