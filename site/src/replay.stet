// Shows the settled ages again, one at a time or as a film.

const age_length = 1.8s

pub helper replay(settled: Size) {
  // The age whose end is showing, where 0 is the bare volcano. It's none for today.
  pub live age = @chosen.map(it => min(it, settled))
  pub live is_showing = @chosen is not none
  pub live is_playing = run.running

  var chosen: Size? = none

  pub action run(delay: Duration) {
    restart if running

    await sleep(delay)
    for next in 0..=settled {
      @chosen = next
      await sleep(age_length)
    }

    @chosen = none
  }

  pub fn pause() { run.stop() }

  pub fn show(shown: Size) {
    run.stop()
    @chosen = shown
  }

  // This also calls off a film that's waiting to begin.
  pub fn end() {
    run.stop()
    @chosen = none
  }
}
