// Turns a cross section into contour rings, for a picture of the whole island. The section is the
// island's west-to-east line, and the other bearings blend its two sides.

// How far from the island's middle a ring begins and ends, in columns.
pub data Span { inner: F64, outer: F64 }

pub data Ring { west: Span, east: Span }

const tau = 6.283185307179586
const bearings = 48

// The ground that reaches `row`. `tops` has each column's highest row, and an odd size.
pub fn ring(tops: [Int], row: Int) -> Ring {
  middle = tops.size / 2
  Ring { west: span(tops[..=middle].reversed(), row), east: span(tops[middle..], row) }
}

// `side` runs from the middle column outward. If none of it reaches the row, the span is inside
// out, which tapers the ring to a crescent on the other side.
fn span(side: [Int], row: Int) -> Span {
  highest = side.max() else row
  first = side.find_where(top => top >= min(row, highest)) else 0
  last = side.find_last_where(top => top >= min(row, highest)) else 0
  if highest < row {
    crest = F64(first + last) / 2.0
    gap = 0.4 * F64(row - highest)
    return Span { inner: crest + gap, outer: crest - gap }
  }

  // Beyond the section, the flank keeps sloping away.
  flank = if last == side.size - 1 { 0.45 * F64(side[last] - row) } else { 0.0 }
  Span { inner: max(0.0, F64(first) - 0.5), outer: F64(last) + 0.5 + flank }
}

expect ring([-3, 2, 0, -2, 2, 2, -1], 2)
  == Ring { west: Span { inner: 1.5, outer: 2.5 }, east: Span { inner: 0.5, outer: 2.5 } }

// How the rings are drawn: `scale` units to a column, with a coastline that `seed` bends.
pub data Lens { scale: F64, seed: F64 }

// An SVG path with the ring's two edges, to be filled by the even-odd rule.
pub fn Lens.path(self, ring: Ring) -> Text {
  var outer = List<Text>(), inner = List<Text>()
  for step in 0..bearings {
    turn = F64(step) / F64(bearings)
    across = ring.at(turn)
    outer.push(@point_text(turn, across.outer))
    inner.push(@point_text(turn, across.inner))
  }

  "M{outer.join("L")}ZM{inner.join("L")}Z"
}

// The ring's span on one bearing, which is in turns from the east. It's empty in a crescent's gap.
pub fn Ring.at(self, turn: F64) -> Span {
  eastward = (1.0 + (turn * tau).cos()) / 2.0
  inner = @west.inner + (@east.inner - @west.inner) * eastward
  outer = @west.outer + (@east.outer - @west.outer) * eastward
  crest = (inner + outer) / 2.0
  Span { inner: min(inner, crest), outer: max(outer, crest) }
}

// The island is seen at a slant, so it's half as tall as it's wide.
pub fn Lens.point(self, turn: F64, radius: F64) -> (F64, F64) {
  angle = turn * tau
  bend =
    0.07 * (3.0 * angle + @seed).sin() + 0.035 * (5.0 * angle + 2.0 * @seed + 0.5 * radius).sin()
  reach = @scale * radius * (1.0 + bend)
  (reach * angle.cos(), 0.5 * reach * angle.sin())
}

fn Lens.point_text(self, turn: F64, radius: F64) -> Text {
  (x, y) = @point(turn, radius)
  "{x.to_fixed(1)} {y.to_fixed(1)}"
}
