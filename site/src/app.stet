import ./game { Game }
import ./level { Atoll }
import ./section { Section }
import ./setter

view Page() {
  live game = Game(setter.set(Atoll { level: :easy, number: 1 }))

  <div class="page">
    <header class="masthead"><h1>"Cores From an Atoll"</h1></header>
    <main class="desk"><Section game={@game}/></main>
  </div>
}
