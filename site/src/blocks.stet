// The blocks of the section, and the cores that run through them.
import ./face { Face }
import ./growth { Material }
import ./layout { block_height, block_width, left_of, place_name, top_of }
import ./puzzle { Place }
import ./survey { Core }

pub fn block_id(place: Place) -> HtmlName { "block-{place.column}-{place.row}" }

pub view BlockView(place: Place, face: Face, is_in_shallows: Bool, is_growing: Bool) {
  <g
    id={block_id(place)}
    class="block age-{face.age else 0}"
    class.set={face.is_set}
    class.sandy={face.material == :sand}
    class.shallow={is_in_shallows}
    class.growing={is_growing}
    class.given={face.sample.age is not none}
    role="img"
    aria-label="{place_name(place)}: {face.description()}"
    style.--column={place.column}
    transform="translate({left_of(place.column)} {top_of(place.row)})"
  >
    <rect class="stone" width={block_width} height={block_height}/>
    if face.material is some(material) {
      <g transform="translate({if face.age is none { 20 } else { 12 }} 17)">
        <MaterialSymbol material={material}/>
      </g>
    }
    if face.age is some(age) {
      x = if face.material is none { 20 } else { 28 }
      if face.sample.age is not none { <circle class="seal" cx={x} cy="17" r="8.5"/> }
      <text x={x} y="17">"{age}"</text>
    }
  </g>
}

// A branch for coral or some grains for sand, drawn around the origin.
pub view MaterialSymbol(material: Material) {
  match material {
    :coral => <path
      class="coral"
      d="M0 8V3L-3.5 -1L-6.5 -3M-3.5 -1L-3 -7M0 3L3 -2L1.5 -8M3 -2L6.5 -5.5M1.5 1L6 2"
    />
    :sand => <path class="sand" d="M-4 5h0M0 5h0M4 5h0M-2 1h0M2 1h0M0 -3h0"/>
  }
}

// A ring that draws the eye to a block that the page is talking about.
pub view BlockRing(place: Place) {
  <rect
    class="ring"
    data-place={place_name(place)}
    x={left_of(place.column)}
    y={top_of(place.row)}
    width={block_width}
    height={block_height}
    rx="4"
  />
}

// The keyboard's place in the section.
pub view Cursor(place: Place) {
  <rect
    class="cursor"
    x={left_of(place.column)}
    y={top_of(place.row)}
    width={block_width}
    height={block_height}
    rx="4"
  />
}

// The steel tube around a core.
pub view Casing(core: Core) {
  <rect
    class="casing"
    x={left_of(core.column) + 1}
    y={top_of(core.floor + core.samples.size) + 1}
    width={block_width - 2}
    height={core.samples.size * block_height - 2}
    rx="6"
  />
}
