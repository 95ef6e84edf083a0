// The balloon's profile: one side of its outline, from the mouth up to the crown. In a point of it,
// x is the distance from the axis and y is the height, for a balloon that is 1 tall.
import json { Json }
import vectors { Vec2, vec2 }

pub type Point = Vec2<F64>
pub type Percent = Int where 0 <= it <= 100

pub data Shape {
  width: Percent = 50,
  belly: Percent = 70,
  shoulders: Percent = 60,
  waist: Percent = 45,
  mouth: Percent = 15,
}

Shape is Json

pub table Knob | label: Str {
  width        | "Width"
  belly        | "Widest point"
  shoulders    | "Shoulders"
  waist        | "Waist"
  mouth        | "Mouth"
}

// The segments stop short of the axis, where they would be too thin to cut, and a cap closes the
// hole. This is its share of the balloon's width.
const cap_share = 0.14
const steps_per_curve = 400

pub fn Shape.setting(self, knob: Knob) -> edit Percent {
  match knob {
    :width => @width
    :belly => @belly
    :shoulders => @shoulders
    :waist => @waist
    :mouth => @mouth
  }
}

pub fn Shape.widest_point(self) -> Point {
  vec2(between(0.26, 0.64, @width), between(0.32, 0.74, @belly))
}

pub fn Shape.profile(self) -> List<Point> {
  var points = [@lower_curve().start].list()
  for curve in [@lower_curve(), @upper_curve()] {
    for step in 1..=steps_per_curve { points.push(curve.at(F64(step) / steps_per_curve)) }
  }

  points
}

// A cubic Bézier curve.
data Curve { start: Point, leaving: Point, arriving: Point, end: Point }

fn Curve.at(self, t: F64) -> Point {
  middle = @leaving.mix(@arriving, t)
  @start.mix(@leaving, t).mix(middle, t).mix(middle.mix(@arriving.mix(@end, t), t), t)
}

// Both curves are upright at the widest point, so they meet there without a corner.
fn Shape.lower_curve(self) -> Curve {
  widest = @widest_point()
  mouth = widest.x * between(0.14, 0.62, @mouth)
  Curve {
    start: vec2(mouth, 0.0),
    leaving: vec2(
      mouth + (widest.x - mouth) * between(0.0, 0.8, @waist),
      widest.y * between(0.58, 0.06, @waist),
    ),
    arriving: vec2(widest.x, widest.y * between(0.62, 0.45, @waist)),
    end: widest,
  }
}

fn Shape.upper_curve(self) -> Curve {
  widest = @widest_point()
  rise = 1.0 - widest.y
  pointedness = between(1.0, 0.0, @shoulders).powi(3)
  Curve {
    start: widest,
    leaving: vec2(widest.x, widest.y + rise * between(0.38, 0.7, @shoulders)),
    arriving: vec2(
      widest.x * between(0.24, 0.88, @shoulders),
      1.0 - rise * (0.01 + 0.5 * pointedness),
    ),
    end: vec2(widest.x * cap_share, 1.0),
  }
}

fn between(least: F64, most: F64, percent: Percent) -> F64 {
  least + (most - least) * F64(percent) / 100.0
}

// The places where the outline can be pulled.
pub type Handle = mouth | waist | belly | shoulders

pub fn Shape.position_of(self, handle: Handle) -> Point {
  match handle {
    :mouth => @lower_curve().start
    :waist => @lower_curve().at(0.4)
    :belly => @widest_point()
    :shoulders => @upper_curve().at(0.6)
  }
}

// Brings a handle as near to `target` as its knobs allow.
pub fn Shape.pull(edit self, handle: Handle, target: Point) {
  knobs: List<Knob> = match handle {
    :mouth => [:mouth]
    :waist => [:waist]
    :belly => [:width, :belly]
    :shoulders => [:shoulders]
  }

  for knob in knobs { @setting(knob) = @best_setting(knob, handle, target) }
}

fn Shape.best_setting(self, knob: Knob, handle: Handle, target: Point) -> Percent {
  var trial = copy self, best: Percent = 0, least_miss = F64.infinity()
  for percent in 0..=100 {
    trial.setting(knob) = percent
    miss = (trial.position_of(handle) - target).length()
    if miss < least_miss { (best, least_miss) = (percent, miss) }
  }

  best
}
