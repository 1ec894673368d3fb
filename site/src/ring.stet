import ./geometry { Bounds, Point }
import ./stages { Contradiction, arm_of }
import ./track { Track }

// Circles the corner or the arm that contradicts the prediction. It takes in every layer that the
// track's first `segments` have there.
pub view Ring(track: Track, segments: Size, contradiction: Contradiction, padding: F64) {
  bounds = Bounds.around(points_at_fault(track, segments, contradiction))
  center = bounds.center()

  <circle class="ring" cx={center.x} cy={center.y} r={center.distance_to(bounds.low) + padding}/>
}

fn points_at_fault(track: Track, segments: Size, contradiction: Contradiction) -> List<Point> {
  arms = List.filled_by(segments, segment => arm_of(segment, contradiction.opened))
  var points = List<Point>()
  for segment, arm in arms {
    match contradiction.fault {
      :notches(wrong) if arm == wrong => points.push(track.middle(segment))
      :turn(wrong) if arms.get(segment + 1) is some(next) and arm + next == 2 * wrong + 1 => {
        crease = track.crease(segment)
        points.push(crease[crease.size / 2])
      }
      else => {}
    }
  }

  points
}
