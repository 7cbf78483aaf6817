// The island from the air, as it was at the end of an age.
import ./contours { Lens, Ring, ring }
import ./growth { sea_level, top }
import ./puzzle { Puzzle }
import ./scenery { Palm }

// Water that's deeper than this all has one color.
const deepest = 9

pub view Aerial(puzzle: Puzzle, age: Size) {
  live past = puzzle.history[..age].list()
  live sea = sea_level(@past)
  live tops = puzzle.floors.map(floor => top(floor, @past))
  live summit = @tops.max() else 0
  live lens = Lens { scale: 290.0 / F64(@tops.size + 1), seed: F64(puzzle.floors.sum()) }

  <svg viewBox="-165 -92 330 176" role="img" aria-label="From the air: {landform(@summit - @sea)}">
    for row in @sea - deepest..=@summit {
      <Terrace outline={@lens.path(ring(@tops, row))} height={row - @sea}/>
    }
    if age == puzzle.ages() { <Palms reef={ring(@tops, @sea)} lens={@lens}/> }
  </svg>
}

pub fn landform(summit_height: Int) -> Str {
  if summit_height > 0 {
    "a volcanic island"
  } else if summit_height == 0 {
    "a reef at the surface"
  } else {
    "a drowned bank"
  }
}

// One contour, with its top at `height` rows above the sea.
view Terrace(outline: Str, height: Int) {
  <g
    class="terrace depth-{max(0, -height)}"
    class.land={height > 0}
    style.--height={height}
    style.translate="0 {if height > 0 { -5 * height } else { -height }}px"
  >
    <path class="cliff" d={outline}/>
    <path class="ground" d={outline}/>
  </g>
}

view Palms(reef: Ring, lens: Lens) {
  for i, turn in [0.72, 0.77, 0.63, 0.88, 0.52, 0.97, 0.44, 0.06, 0.1, 0.33, 0.28, 0.2] key i {
    across = reef.at(turn)
    (x, y) = lens.point(turn, (across.inner + across.outer) / 2.0)
    <g transform="translate({x} {y}) scale(0.42)">
      <ellipse class="islet" rx="26" ry="10"/>
      <Palm leans_left={turn > 0.3 and turn < 0.75}/>
    </g>
  }
}
