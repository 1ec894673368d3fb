import ./geometry { Bounds, Point, mix }
import ./scene { eased, moment_of_cut }

const blade_length = 100.0

// They slide in from the nearer side, close on the `targets`, and slide out again.
pub view Scissors(targets: [Point], comes_from_left: Bool, progress: F64) {
  bounds = Bounds.around(targets)
  nearness = eased(progress, 0.0, 0.35) - eased(progress, 0.7, 1.0)
  back = blade_length + mix(140.0, -8.0, nearness)
  x = if comes_from_left { bounds.high.x - back } else { bounds.low.x + back }
  gape = mix(16.0, 0.0, eased(progress, 0.38, moment_of_cut))

  <g
    class="scissors"
    opacity={nearness}
    transform="translate({x} {bounds.center().y}) scale({if comes_from_left { 1 } else { -1 }} 1)"
  >
    for flip in [1, -1] {
      <g transform="scale(1 {flip}) rotate({-gape})">
        <path class="blade" d="M-30,12 L-8,-9 Q50,-13 {blade_length},0 L6,2 L-26,19 Z"/>
        <ellipse class="handle" cx="-52" cy="21" rx="25" ry="15" transform="rotate(-10 -52 21)"/>
      </g>
    }
    <circle class="rivet" r="3.5"/>
  </g>
}
