import test_tabs { css, open_tab }
import ./level { Atoll, Level }
import ./player { log_total }
import ./setter

// The puzzle is set here too, so this also shows that the browser sets the same one.
test "a new page shows every sample on its own block, and nothing else" with test_tabs {
  set_time_limit(2m)
  atoll = Atoll { level: each(Level.easy, Level.medium, Level.hard), number: 999 }
  puzzle = setter.set(atoll)
  tab = open_tab("/?atoll={atoll.code()}")
  expect log_total(tab) == "0 of {puzzle.survey.sea} blocks"
  expect tab.count(css(".block")) == puzzle.columns.sum(blocks => blocks.size)
  for core in puzzle.survey.cores {
    for at, sample in core.samples {
      id = "#block-{core.column}-{core.floor + at + 1}"
      expect tab.texts(css("{id} text")) == if sample.age is some(age) { ["{age}"] } else { [] }
      expect tab.count(css("{id} .coral")) == if sample.material == :coral { 1 } else { 0 }
      expect tab.count(css("{id} .sand")) == if sample.material == :sand { 1 } else { 0 }
    }
  }

  samples = puzzle.survey.cores.flat_map(core => core.samples)
  expect tab.count(css(".block text")) == samples.count(sample => sample.age is not none)
  expect tab.count(css(".block path")) == samples.count(sample => sample.material is not none)
  expect tab.count(css(".block.sandy")) == samples.count(sample => sample.material == :sand)
}
