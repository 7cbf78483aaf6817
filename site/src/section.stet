// The side view of the island, in which the puzzle is played.
import ./blocks { BlockView, Casing, Face, Marker }
import ./game { Game }
import ./growth { shallow }
import ./layout { block_height, column_name, left_of, lowest_floor, middle_of, top_of }
import ./play { play }
import ./puzzle { Place, Puzzle }
import ./scenery { Ocean, Rig, Volcano }
import ./sea_lines { SeaLines }
import ./sea_marks { logged_level }

pub view Section(session: play) {
  live puzzle = session.game.puzzle
  live frame = layout.frame(@puzzle)
  live held_level = if session.held_age is some(age) {
    logged_level(session.game.log, @puzzle.survey.sea, age)
  } else {
    none
  }

  fn place_under(pointer: PointerEvent) -> Place? {
    @frame.place_at(pointer.x / pointer.width, pointer.y / pointer.height)
  }

  <div class="stage">
    <svg
      id="section"
      viewBox="{@frame.left} {@frame.top} {@frame.width} {@frame.height}"
      style.--width={@frame.width}
      style.--height={@frame.height}
      role="group"
      aria-label="Cross section"
      on.pointerdown={if event.button == 0 { session.begin_stroke(event.id, place_under(event)) }}
      on.pointermove={session.extend_stroke(event.id, place_under(event))}
      on.pointerup={session.end_stroke(event.id)}
      on.pointercancel={session.cancel_stroke(event.id)}
    >
      <g transform="translate(0 {top_of(@puzzle.survey.sea)})">
        <Ocean width={left_of(@puzzle.floors.size)}/>
      </g>
      <Volcano floors={@puzzle.floors}/>
      <Rulers puzzle={@puzzle}/>
      for place in @puzzle.places() key (place.column, place.row) {
        <BlockView place={place} face={face(session.game, place, session.settled)} is_in_shallows={@held_level is some(level) and level - shallow < place.row <= level}/>
      }
      <SeaLines game={session.game} held_level={@held_level}/>
      for core in @puzzle.survey.cores key core.column {
        <Casing core={core}/>
        <Rig column={core.column} sea={@puzzle.survey.sea} top={core.floor + core.samples.size}/>
      }
      for place in session.notice?.places else [] key (place.column, place.row) { <Marker place={place}/> }
    </svg>
  </div>
}

fn face(game: Game, place: Place, settled: Size) -> Face {
  age = game.age_at(place)
  sample = game.puzzle.sample(place)
  is_set = age is some(number) and number <= settled
  material = if is_set { game.puzzle.block(place)?.material } else { sample.material }
  Face { age, material, sample, is_set }
}

// The rows' numbers and the columns' letters.
view Rulers(puzzle: Puzzle) {
  <g class="rulers" aria-hidden="true">
    for row in lowest_floor(puzzle) + 1..=puzzle.survey.sea {
      <text x="-15" y={top_of(row) + block_height / 2}>"{row}"</text>
    }
    for column in 0..puzzle.floors.size {
      <text x={middle_of(column)} y={top_of(lowest_floor(puzzle)) + block_height / 2}>
        {column_name(column)}
      </text>
    }
  </g>
}
