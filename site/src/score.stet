// Keeps an atoll's tally. It's saved apart from the notes, so that a change to it doesn't disturb
// the game in another tab.
import storage
import ./level { Atoll }
import ./tally { Miss, Tally }
import ./voyage

pub helper score(atoll: Atoll) {
  live saved = storage.slot("tally/{atoll.code()}", Tally())

  // An atoll that was solved before there were tallies never has one.
  pub live tally: Tally? = if voyage.has_solved(atoll) and not @saved.value.is_fixed {
    none
  } else {
    @saved.value
  }

  pub live has_star = @saved.value.has_star()

  pub fn count_hint() {
    if @tally is not none { @saved.change(it => it.count_hint()) }
  }

  pub fn count_miss(miss: Miss) {
    if @tally is not none { @saved.change(it => it.count_miss(miss)) }
  }

  // A tally that can't be read may have had hints in it, so it's left out and earns no star.
  pub fn count_win() {
    if @tally is not none and not @saved.is_unreadable { @saved.change(it => it.fix()) }
    voyage.record_solved(atoll)
  }
}
