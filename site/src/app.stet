// The page, which shows the atoll that its address names, or else the last one that was played.
import router
import widgets/tooltips
import ./coach { Coach }
import ./level { Atoll }
import ./log_panel { LogPanel }
import ./lookout { Lookout }
import ./masthead { Masthead }
import ./play { play }
import ./section { Section }
import ./voyage

view Page() {
  // This is read once, so that another tab's travels don't move this one.
  var resumed = voyage.last_visited()

  live atoll = Atoll.from_code(router.query("atoll") else "") else @resumed

  <AtollPage key={@atoll.code()} atoll={@atoll}/>
}

view AtollPage(atoll: Atoll) {
  live session = play(atoll)

  <div class="page">
    <title>"{atoll.level.label} no. {atoll.number} · Cores From an Atoll"</title>
    <Masthead atoll={atoll}/>
    <main class="desk">
      <div class="drawing">
        <Section session={@session}/>
        <Coach session={@session} atoll={atoll}/>
      </div>
      <div class="margin">
        <Lookout session={@session} atoll={atoll}/>
        <LogPanel session={@session}/>
      </div>
    </main>
    <tooltips.Tooltips/>
  </div>
}
