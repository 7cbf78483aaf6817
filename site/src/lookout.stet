// The card in which the atoll grows as its ages are settled.
import icons { Icon }
import ./aerial { Aerial }
import ./level { Atoll }
import ./play { play }
import ./replay { replay }

const names: List<Text> = [
  "Frigatebird", "Noddy", "Cowrie", "Pandanus", "Manta", "Trade Wind", "Tern", "Nautilus",
  "Parrotfish", "Hawksbill", "Driftwood", "Outrigger", "Tropicbird", "Staghorn", "Petrel", "Conch",
  "Hermit", "Moray", "Albatross", "Breadfruit", "Halimeda", "Curlew", "Triton",
]

fn name(atoll: Atoll) -> Text {
  "{names[(atoll.number - 1 + 8 * Int(atoll.level)) % names.size]} Atoll"
}

pub view Lookout(session: play, atoll: Atoll) {
  live age = session.past.age else session.settled

  <section class="panel lookout" aria-label="The atoll so far">
    <div class="picture">
      <Aerial puzzle={session.game.puzzle} age={@age}/>
      <h2>{name(atoll)}</h2>
      <p>
        if @age == 0 { "Before age 1" } else { "After age {@age}" }
      </p>
    </div>
    if session.settled > 0 {
      <Timeline past={session.past} age={@age} last={session.settled}/>
    }
  </section>
}

view Timeline(past: replay, age: Size, last: Size) {
  <div class="timeline">
    <button class="small" on.click={if past.is_playing { past.pause() } else { past.run(0s) }}>
      if past.is_playing {
        <Icon name={icons.pause}/>"Pause"
      } else {
        <Icon name={icons.play}/>"Watch"
      }
    </button>
    <input
      type="range"
      aria-label="Age to look at"
      min="0"
      max={last}
      value={age}
      on.input={past.show(value)}
    />
  </div>
}
