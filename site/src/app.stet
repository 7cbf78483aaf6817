import widgets/tooltips
import ./coach { Coach }
import ./level { Atoll }
import ./log_panel { LogPanel }
import ./play { play }
import ./section { Section }

view Page() {
  live session = play(Atoll { level: :easy, number: 1 })

  <div class="page">
    <header class="masthead"><h1>"Cores From an Atoll"</h1></header>
    <main class="desk">
      <div class="drawing">
        <Section session={@session}/>
        <Coach session={@session}/>
      </div>
      <div class="margin"><LogPanel session={@session}/></div>
    </main>
    <tooltips.Tooltips/>
  </div>
}
