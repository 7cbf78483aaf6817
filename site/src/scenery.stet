// The parts of the section that are only there to look at: sky, sea, volcano and drilling rigs.
import ./layout { middle_of, top_of, volcano_path }

// This is far enough past the frame to fill any window.
const far = 1400

// The sky and the water, drawn with the surface at y = 0.
pub view Ocean(width: Int) {
  <defs>
    <linearGradient id="sky" gradientUnits="userSpaceOnUse" x1="0" y1="-190" x2="0" y2="0">
      <stop offset="0" class="sky-high"/>
      <stop offset="1" class="sky-low"/>
    </linearGradient>
    <linearGradient id="water" gradientUnits="userSpaceOnUse" x1="0" y1="0" x2="0" y2="520">
      <stop offset="0" class="water-high"/>
      <stop offset="0.3" class="water-middle"/>
      <stop offset="1" class="water-low"/>
    </linearGradient>
    <linearGradient id="ray" x1="0" y1="0" x2="0" y2="1">
      <stop offset="0" stop-color="white" stop-opacity="0.16"/>
      <stop offset="1" stop-color="white" stop-opacity="0"/>
    </linearGradient>
  </defs>
  <rect x={-far} y={-far} width={3 * far} height={far + 1} fill="url(#sky)"/>
  <circle class="sun" cx={width - 4} cy="-50" r="20"/>
  <Cloud x={-70} y={-36}/>
  <Cloud x={width / 2 - 30} y={-48}/>
  <Cloud x={width + 2} y={-26}/>
  <rect x={-far} y="0" width={3 * far} height={far} fill="url(#water)"/>
  for x in [-230, -90, width / 2, width + 60, width + 210] {
    <path d="M{x} 0h34l-50 300h-90z" fill="url(#ray)"/>
  }
  <path class="waves" d="M{-far} 0q10 -4 20 0{"t20 0".repeat(3 * far / 20)}"/>
  <Shoal x={-130} y={70}/>
  <Shoal x={width + 90} y={120}/>
}

view Cloud(x: Int, y: Int) {
  <path
    class="cloud"
    d="M{x} {y}a9 9 0 0 1 7 -13a15 15 0 0 1 28 -3a11 11 0 0 1 17 6a6 6 0 0 1 3 10z"
  />
}

view Shoal(x: Int, y: Int) {
  <g class="shoal">
    for i, (dx, dy) in [(0, 0), (22, 9), (6, 20), (40, -3), (34, 23)] key i {
      <path d="M{x + dx} {y + dy}q6 -5 12 0l4 -3v6l-4 -3q-6 5 -12 0z"/>
    }
  </g>
}

pub view Volcano(floors: List<Int>) {
  <defs>
    <pattern id="basalt" width="40" height="34" patternUnits="userSpaceOnUse">
      <rect class="basalt" width="40" height="34"/>
      <path class="basalt-flecks" d="M7 8l3 5l3 -5M27 23l3 5l3 -5"/>
    </pattern>
  </defs>
  <path d={volcano_path(floors)} fill="url(#basalt)"/>
}

// A derrick floats at the surface, with its pipe reaching down to the top of the rock.
pub view Rig(column: Size, sea: Int, top: Int) {
  <g class="rig" transform="translate({middle_of(column)} {top_of(sea)})">
    <path class="pipe" d="M0 -44V{top_of(top) - top_of(sea)}"/>
    <path class="derrick" d="M-11 -6L-3 -46h6L11 -6M-9 -18h18M-6 -32h12M-11 -6L9 -18L-6 -32L3 -46"/>
    <path class="hull" d="M-18 -7h36l-4 7h-28z"/>
    <path class="flag" d="M0 -46v-13l12 4l-12 4"/>
  </g>
}

// What grows on a column that's out of the water.
pub view Greenery(column: Size, top: Int) {
  <g class="greenery" transform="translate({middle_of(column)} {top_of(top)})">
    <g transform="translate({column * 7 % 11 - 5} -2) scale({0.7 + F64(column * 5 % 4) / 10.0})">
      <Palm leans_left={column % 3 == 0}/>
    </g>
    <path class="turf" d="M-20 2v-4q10 -5 20 -2q10 -3 20 2v4z"/>
  </g>
}

// A coconut palm, with its foot at the origin.
pub view Palm(leans_left: Bool) {
  <g class="palm" transform="scale({if leans_left { -1 } else { 1 }} 1)">
    <path class="trunk" d="M0 0Q-1 -18 6 -33"/>
    <path
      class="fronds"
      d="M6 -33q-12 -7 -21 4q11 -5 21 -4q-8 -14 -18 -9q11 1 18 9q2 -14 14 -12q-10 3 -14 12q14 -8 21 3q-10 -4 -21 -3q12 2 12 14q-4 -10 -12 -14q-11 2 -12 13q5 -9 12 -13z"
    />
  </g>
}
