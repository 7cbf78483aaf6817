// Draws the old seas that the log implies across the section.
import ./game { Game }
import ./growth { shallow }
import ./layout { block_height, left_of, top_of }
import ./sea_marks { SeaMark, marks }

// `held_level` is the sea of the age that's being painted, whose shallow water is marked too.
pub view SeaLines(game: Game, held_level: Int?) {
  live width = left_of(game.puzzle.floors.size)

  <g class="sea-lines" aria-hidden="true">
    if held_level is some(level) { <Shallows level={level} width={@width}/> }
    for mark in marks(game.log, game.puzzle.survey.sea) {
      <SeaLine mark={mark} width={@width} is_held={mark.row == held_level}/>
    }
  </g>
}

view Shallows(level: Int, width: Int) {
  height = shallow * block_height

  <g class="shallows" data-row={level} style.translate="0 {top_of(level)}px">
    <path d="M-4 {height}H{width + 24}"/>
    <rect x={width + 24} width="14" height={height} rx="3"/>
    <text transform="translate({width + 31} {height / 2}) rotate(90)">"shallow"</text>
  </g>
}

view SeaLine(mark: SeaMark, width: Int, is_held: Bool) {
  <g
    class="sea-line"
    class.held={is_held}
    data-row={mark.row}
    transform="translate(0 {top_of(mark.row)})"
  >
    <path class="halo" d="M-4 0H{width + 8}"/>
    <path class="dashes" d="M-4 0H{width + 8}"/>
    for index, age in mark.ages key age {
      if age == 0 {
        <text class="start" x="-16" y="0">"start"</text>
      } else {
        // Tags that share a line are stacked upward.
        <g class="tag age-{age}" transform="translate({width + 13} {-index * 12})">
          <circle r="8"/>
          <text>"{age}"</text>
        </g>
      }
    }
  </g>
}
