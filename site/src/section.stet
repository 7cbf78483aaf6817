// The side view of the island, in which the puzzle is played and its past is replayed.
import ./blocks { BlockRing, BlockView, Casing, Cursor, block_id }
import ./cursor
import ./face { Face }
import ./growth { sea_level, shallow, top }
import ./layout { Square, block_height, column_name, left_of, lowest_floor, middle_of, top_of }
import ./play { play }
import ./press { Press }
import ./puzzle { Puzzle }
import ./scenery { Greenery, Ocean, Rig, Volcano }
import ./sea_lines { SeaLines }

pub view Section(session: play) {
  var place = cursor.first_place(session.game.puzzle)
  var is_using_keys = false
  var has_focus = false

  live puzzle = session.game.puzzle
  live frame = layout.frame(@puzzle)

  fn square_under(pointer: PointerEvent) -> Square {
    @frame.square_at(pointer.x / pointer.width, pointer.y / pointer.height)
  }

  fn press(key: KeyEvent) {
    if key.ctrl or key.meta or key.alt { return }
    if cursor.step(@puzzle, @place, key.key) is some(next) {
      @place = next
      if key.shift { session.paint_block(next) }
    } else if key.key is " " | "Enter" {
      session.paint_block(@place)
    } else if key.key is "Backspace" | "Delete" {
      session.erase_block(@place)
    } else {
      return
    }

    @is_using_keys = true
    key.prevent_default()
  }

  fn touch(pointer: PointerEvent) {
    @is_using_keys = false
    if pointer.button == 0 {
      session.press_section(pointer.id, square_under(pointer), Press.of(pointer))
    }
  }

  <div class="stage">
    <svg
      id="section"
      viewBox="{@frame.left} {@frame.top} {@frame.width} {@frame.height}"
      style.--width={@frame.width}
      style.--height={@frame.height}
      role="application"
      aria-label="Cross section"
      aria-activedescendant={block_id(@place)}
      tabindex="0"
      on.keydown={press(event)}
      on.keyup={if event.key == "Tab" { @is_using_keys = true }}
      on.focus={@has_focus = true}
      on.blur={@has_focus = false}
      on.pointerdown={touch(event)}
      on.pointermove={session.extend_stroke(event.id, square_under(event))}
      on.pointerup={session.end_stroke(event.id)}
      // If something such as a menu takes the release, the pointer is lost with no pointerup.
      on.lostpointercapture={if event.target_is_self { session.end_stroke(event.id) }}
      on.pointercancel={session.cancel_stroke(event.id)}
    >
      zoom = if session.past.is_showing { layout.zoom_for_summit(@puzzle) } else { 1.0 }
      (x, y) = @frame.shift_for(zoom)
      <g class="camera" style.translate="{x}px {y}px" style.scale={zoom}>
        <g transform="translate(0 {top_of(@puzzle.survey.sea)})">
          <Ocean width={left_of(@puzzle.floors.size)}/>
        </g>
        <Island session={session}/>
        if @has_focus and @is_using_keys and not session.past.is_showing {
          <Cursor place={@place}/>
        }
      </g>
    </svg>
  </div>
}

// The sea stays where it is, so in the past the island stands higher by all that it has sunk since.
view Island(session: play) {
  live puzzle = session.game.puzzle
  live ages = session.past.age else @puzzle.ages()
  live history = @puzzle.history[..@ages].list()
  live sea = sea_level(@history)

  <g class="island" style.translate="0 {top_of(@puzzle.survey.sea - @sea)}px">
    <Volcano floors={@puzzle.floors}/>
    <Blocks session={session}/>
    if not session.past.is_showing and not session.is_solved {
      <Fieldwork session={session}/>
    } else {
      for column, floor in @puzzle.floors key column {
        summit = top(floor, @history)
        if summit > @sea or summit == @sea and @ages == @puzzle.ages() {
          <Greenery column={column} top={summit}/>
        }
      }
    }
  </g>
}

view Blocks(session: play) {
  for place in session.game.puzzle.places() key (place.column, place.row) {
    look = Face.of(session.game, place, session.settled)
    if session.past.age is some(shown) and not look.was_there_after(shown) { continue }
    <BlockView
      place={place}
      face={look}
      is_in_shallows={session.held_sea is some(sea) and sea - shallow < place.row <= sea}
      is_growing={session.past.is_showing and look.age == session.past.age}
    />
  }
}

// All that's only drawn while there's still dating to do.
view Fieldwork(session: play) {
  live puzzle = session.game.puzzle

  <Rulers puzzle={@puzzle}/>
  <SeaLines game={session.game} held_sea={session.held_sea}/>
  for core in @puzzle.survey.cores key core.column {
    <Casing core={core}/>
    <Rig column={core.column} sea={@puzzle.survey.sea} top={core.floor + core.samples.size}/>
  }
  for place in session.notice?.places else [] key (place.column, place.row) {
    <BlockRing place={place}/>
  }
}

// The rows' numbers and the columns' letters.
view Rulers(puzzle: Puzzle) {
  <g class="rulers" aria-hidden="true">
    for row in lowest_floor(puzzle) + 1..=puzzle.survey.sea {
      <text x="-15" y={top_of(row) + block_height / 2}>"{row}"</text>
    }
    for column in 0..puzzle.floors.size {
      <text x={middle_of(column)} y={top_of(lowest_floor(puzzle)) + block_height / 2}>
        {column_name(column)}
      </text>
    }
  </g>
}
