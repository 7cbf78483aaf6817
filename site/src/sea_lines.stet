// Draws the old seas that the log implies across the section.
import ./game { Game }
import ./growth { shallow }
import ./layout { block_height, left_of, top_of }
import ./sinking_log { OldSea, old_seas }

// `held_sea` is the sea of the age that's being painted, whose shallow water is drawn too.
pub view SeaLines(game: Game, held_sea: Int?) {
  live width = left_of(game.puzzle.floors.size)

  <g class="sea-lines" aria-hidden="true">
    if held_sea is some(row) { <Shallows row={row} width={@width}/> }
    for sea in old_seas(game.log, game.puzzle.survey.sea) {
      <SeaLine sea={sea} width={@width} is_held={sea.row == held_sea}/>
    }
  </g>
}

view Shallows(row: Int, width: Int) {
  height = shallow * block_height

  <g class="shallows" data-row={row} style.translate="0 {top_of(row)}px">
    <path d="M-4 {height}H{width + 24}"/>
    <rect x={width + 24} width="14" height={height} rx="3"/>
    <text transform="translate({width + 31} {height / 2}) rotate(90)">"shallow"</text>
  </g>
}

view SeaLine(sea: OldSea, width: Int, is_held: Bool) {
  <g
    class="sea-line"
    class.held={is_held}
    data-row={sea.row}
    transform="translate(0 {top_of(sea.row)})"
  >
    <path class="halo" d="M-4 0H{width + 8}"/>
    <path class="dashes" d="M-4 0H{width + 8}"/>
    for index, age in sea.ages key age {
      if age == 0 {
        <text class="start" x="-16" y="0">"start"</text>
      } else {
        // Tags that share a line are stacked upward.
        <g class="tag age-{age}" transform="translate({width + 13} {-index * 12})">
          <circle r="8"/>
          <text>"{age}"</text>
        </g>
      }
    }
  </g>
}
