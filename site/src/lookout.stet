// The card in which the atoll grows as its ages are settled.
import ./aerial { Aerial }
import ./level { Atoll }
import ./play { play }

const names: List<Text> = [
  "Frigatebird", "Noddy", "Cowrie", "Pandanus", "Manta", "Trade Wind", "Tern", "Nautilus",
  "Parrotfish", "Hawksbill", "Driftwood", "Outrigger", "Tropicbird", "Staghorn", "Petrel", "Conch",
  "Hermit", "Moray", "Albatross", "Breadfruit", "Halimeda", "Curlew", "Triton",
]

fn name(atoll: Atoll) -> Text {
  "{names[(atoll.number - 1 + 8 * Int(atoll.level)) % names.size]} Atoll"
}

pub view Lookout(session: play, atoll: Atoll) {
  <section class="lookout" aria-label="The atoll so far">
    <div class="picture">
      <Aerial puzzle={session.game.puzzle} age={session.settled}/>
      <h2>{name(atoll)}</h2>
      <p>
        if session.settled == 0 { "Before age 1" } else { "After age {session.settled}" }
      </p>
    </div>
  </section>
}
