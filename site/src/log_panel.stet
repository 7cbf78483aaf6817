// The log, which has a row for each age. A row is also where its brush is picked up.
import ./play { play }

pub view LogPanel(session: play) {
  <section class="log" aria-label="Sinking log">
    <ol>
      for age in 1..=session.game.puzzle.ages() { <LogRow session={session} age={age}/> }
    </ol>
  </section>
}

view LogRow(session: play, age: Int) {
  live is_settled = age <= session.settled
  live is_held = age == session.age and not session.is_erasing and not @is_settled

  <li class="age-{age}" class.held={@is_held}>
    <button
      class="plain brush"
      aria-label="Paint age {age}"
      aria-pressed={@is_held}
      disabled={@is_settled}
      on.click={session.choose_age(age)}
    >
      <span class="word">"Age "</span>"{age}"
    </button>
  </li>
}
