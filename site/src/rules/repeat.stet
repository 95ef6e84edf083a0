// A pattern only meets itself at the closing seam if its repeats share the segments out evenly.
import ./grid { SegmentCount, max_segments }

pub type Repeats = Int where 1 <= it <= max_segments

// The page offers no more than this, at which a repeat is two segments wide at most.
pub const most_wanted = max_segments / 2

// Returns the count nearest to `wanted` that divides the segments. Of two that are equally near, it
// takes the smaller, which leaves each repeat more panels to be drawn with.
pub fn snap(wanted: Repeats, segments: SegmentCount) -> Repeats {
  claim segments % result == 0
  claim if segments % wanted == 0 { result == wanted }
  claim every count in 1..=segments {
    if segments % count == 0 { (result - wanted).abs() <= (count - wanted).abs() }
  }

  claim every count in 1..result {
    if segments % count == 0 { (result - wanted).abs() < (count - wanted).abs() }
  }

  var nearest: Repeats = 1
  for count in 2..=segments {
    if segments % count == 0 and (count - wanted).abs() < (nearest - wanted).abs() {
      nearest = count
    }
  }

  nearest
}

// How many segments one repeat covers.
pub fn period(wanted: Repeats, segments: SegmentCount) -> Int {
  // No segment is left over, so no repeat is cut short.
  claim result * snap(wanted, segments) == segments
  claim 1 <= result <= segments

  segments / snap(wanted, segments)
}
