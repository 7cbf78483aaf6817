// The log, which has a row for each age. A row is also where its brush is picked up.
import icons { Icon }
import ./growth { most_sinking }
import ./marks { Mark }
import ./play { play }
import ./sinking_log { logged_total }

pub view LogPanel(session: play) {
  live today = session.game.puzzle.survey.sea
  live total = logged_total(session.game.log)
  live is_wrong = @total > @today or @total < @today and not session.game.log.has(none)

  <section class="panel log" aria-label="Sinking log">
    <header>
      <h2>"How far did it sink?"</h2>
      <p
        class="total"
        class.danger={@is_wrong}
        data-tip="Today's sea is {@today} blocks above the first."
      >
        "{@total} of {@today} blocks"
      </p>
      <label>
        <input
          type="checkbox"
          role="switch"
          checked={session.is_pencil_on}
          on.change={session.flip_pencil_switch()}
        />
        "Cross out"
      </label>
    </header>
    <ol>
      for age in 1..=session.game.puzzle.ages() { <LogRow session={session} age={age}/> }
    </ol>
  </section>
}

view LogRow(session: play, age: Int) {
  live is_settled = age <= session.settled
  live is_held = session.held_age == age

  <li class="age-{age}" class.held={@is_held} class.settled={@is_settled}>
    <button
      class="plain brush"
      aria-label="Paint age {age}"
      aria-pressed={@is_held}
      disabled={@is_settled}
      on.click={session.choose_age(age)}
    >
      <span class="word">"Age "</span>"{age}"
    </button>
    <div class="amounts" role="group" aria-label="Sinking in age {age}">
      for sinking in 0..=most_sinking {
        mark = session.marks.at(age, sinking)
        <button
          class="plain"
          class.ruled-out={mark == :red}
          class.penciled={mark == :pencil}
          aria-label="Age {age} sank {sinking}"
          aria-description={mark.map(it => about_mark(it))}
          aria-pressed={session.game.log[age - 1] == sinking}
          disabled={@is_settled}
          on.click={session.press_number(age, sinking)}
          on.contextmenu.prevent={session.toggle_pencil(age, sinking)}
        >
          "{sinking}"
        </button>
      }
    </div>
    <span class="tick">
      if @is_settled {
        <Icon name={icons.check}/><span class="sr-only">"Settled"</span>
      }
    </span>
  </li>
}

table about_mark(mark: Mark) -> Str {
  :pencil => "Crossed out in pencil"
  :red    => "Ruled out by a hint or a miss"
}
