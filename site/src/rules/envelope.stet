// The envelope is the balloon's skin, at the model's real size, divided into segments and rows.
import math { pi }
import ./grid { RowCount, SegmentCount }
import ./shape { Point, Shape }

pub const min_height_cm = 30
pub const max_height_cm = 150
pub type HeightCm = Int where min_height_cm <= it <= max_height_cm

// A panel's curved side is made of this many straight steps.
pub const steps_per_row = 8

// `seam` follows the line where two segments meet, from the mouth up. Its points are in
// millimeters, with x out from the axis and y up from the mouth.
pub type Envelope {
  pub readonly segments: SegmentCount,
  pub readonly rows: RowCount,
  pub readonly seam: List<Point>,
}
  claim @seam.size == @rows * steps_per_row + 1

pub fn Envelope.new(
  shape: Shape,
  height_cm: HeightCm,
  segments: SegmentCount,
  rows: RowCount,
) -> Envelope {
  profile = shape.profile().map(point => point * F64(height_cm * 10))
  progress = progress_along(profile)
  steps = rows * steps_per_row
  seam = List.filled_by(steps + 1, step => point_at(F64(step) / F64(steps), profile, progress))
  Envelope { segments, rows, seam }
}

// How far along the profile each of its points is, from 0 to 1. Distance counts for more where the
// balloon is narrow, so the rows are shorter there and their panels don't become slivers.
fn progress_along(profile: [Point]) -> List<F64> {
  var distances: List<F64> = [0.0], total = 0.0
  for i in 1..profile.size {
    radius = (profile[i - 1].x + profile[i].x) / 2.0
    total += (profile[i] - profile[i - 1]).length() / radius.sqrt()
    distances.push(total)
  }

  distances.map(distance => distance / total)
}

fn point_at(wanted: F64, profile: [Point], progress: [F64]) -> Point {
  next = max(1, progress.partition_point(reached => reached < wanted))
  share = (wanted - progress[next - 1]) / (progress[next] - progress[next - 1])
  profile[next - 1].mix(profile[next], share)
}

// Half of the angle that one segment covers, seen from the axis.
pub fn Envelope.half_angle(self) -> F64 { pi / F64(@segments) }

// The distance round the paper, where the seams are this far from the axis.
pub fn Envelope.girth(self, radius: F64) -> F64 {
  F64(@segments) * 2.0 * radius * @half_angle().sin()
}

pub fn Envelope.mouth(self) -> Point { @seam[0] }
pub fn Envelope.crown(self) -> Point { @seam[@seam.size - 1] }

pub fn Envelope.radius(self) -> F64 { @seam[@widest_step()].x }
pub fn Envelope.width_cm(self) -> F64 { 2.0 * @radius() / 10.0 }

pub fn Envelope.widest_step(self) -> Int {
  var widest = 0
  for step, point in @seam {
    if point.x > @seam[widest].x { widest = step }
  }

  widest
}
