// The path around the outside of a panel's strips. An ear is a stretch of it that goes beyond a
// fence and comes back. This module cuts ears off, and corners.stet decides which.
import ./fence { Fence }
import ./point { Point }

// `rim` is the way from one strip's outer side to the next one's. At an inside corner, `wedge` is a
// ring that closes the ends of both strips.
pub data Joint { rim: List<Point>, wedge: List<Point> = [] }

// `path` is the rim through the neighboring joints at positions `joints`, counterclockwise. The
// ears are its points beyond the fence, between positions `start` and `end`.
pub data Ears { fence: Fence, joints: List<Int>, path: List<Point>, start: Int, end: Int }

// Leaves the rim running along the fence, where the ears were.
pub fn cut_off(edit joints: [Joint], ears: Ears) {
  var first = 0  // The position in the path of this joint's first point.
  for at in ears.joints {
    edit joint = joints[at]
    next = first + joint.rim.size

    // A joint whose rim another mitre took may still have a wedge in these ears.
    var is_in_ear = ears.start < first and next <= ears.end
    joint.rim.clear()
    for step in first..next {
      if ears.start < step < ears.end and ears.fence.is_beyond(ears.path[step]) {
        joint.rim.extend(ears.fence.crossings_beside(ears.path, step))
        is_in_ear = true
      } else {
        joint.rim.push(ears.path[step])
      }
    }

    if is_in_ear { joint.wedge = ears.fence.clip(joint.wedge) }
    first = next
  }
}
