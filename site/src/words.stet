// The sentences that the page says about a game.
import ./game { Game, Refusal }
import ./layout { place_name }

// A sentence for the player, which lasts until their next move.
pub fn about_refusal(refusal: Refusal) -> Text? {
  rule = "Younger rock never lies under older rock"
  match refusal {
    :no_block => none
    :dated_by_core(age) => "The core has already dated that block to age {age}."
    :settled(age) => "Age {age} is settled, so its rock can't be changed."
    :younger_below(place) => "{rule}, and {place_name(place)} below it is younger."
    :older_above(place) => "{rule}, and {place_name(place)} above it is older."
  }
}
