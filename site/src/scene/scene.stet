// How the balloon is being looked at, and how that changes with time.
import vectors { vec2 }
import ../rules/balloon { Balloon }
import ../rules/grid { Segment }
import ../rules/plan { Plan }
import ../rules/shape { Point }
import ./pose { Figure, Pose, ease }

const seconds_per_turn = 50.0
const seconds_to_lay_flat = 2.4
const seconds_to_darken = 0.9
const turns_per_second_to_message = 0.6

pub table Sight | label: Str {
  aloft         | "Aloft"
  night         | "Night glow"
  flat          | "Laid flat"
  pattern       | "Pattern"
}

pub type Motion = drifting | turning_to_message | still

// `turn` is how far the viewer has gone round from the message, in whole turns.
pub data Scene {
  size: Point = vec2(1.0, 1.0),
  motion: Motion = :drifting,
  seconds: F64 = 0.0,
  turn: F64 = 0.0,
  flatness: F64 = 0.0,
  darkness: F64 = 0.0,
}

// With `skips_ahead`, each change of view is finished at once.
pub fn Scene.advance(edit self, seconds: F64, sight: Sight, skips_ahead: Bool) {
  progress = if skips_ahead { F64.infinity() } else { seconds }
  @flatness =
    approach(@flatness, if sight == :flat { 1.0 } else { 0.0 }, progress / seconds_to_lay_flat)
  @darkness =
    approach(@darkness, if sight == :night { 1.0 } else { 0.0 }, progress / seconds_to_darken)
  if @flatness > 0.0 { return }

  match @motion {
    :drifting => {
      @seconds += seconds
      @turn += seconds / seconds_per_turn
    }
    :turning_to_message => {
      @turn = approach(@turn, @turn.round(), progress * turns_per_second_to_message)
      if @turn == @turn.round() { @motion = :still }
    }
    :still => {}
  }
}

fn approach(now: F64, goal: F64, step: F64) -> F64 { goal.clamp(now - step, now + step) }

// The burner flickers a little below its full strength of 1.
pub fn Scene.flame(self) -> F64 {
  0.94 + 0.04 * (@seconds * 2.1).sin() + 0.02 * (@seconds * 7.3).sin()
}

pub fn Scene.turn_by(edit self, turns: F64) {
  if @flatness > 0.0 { return }
  @turn += turns
  @motion = :still
}

// How far round the balloon the viewer stands, from 0 to 1.
fn Scene.front(self, balloon: Balloon) -> F64 {
  message_middle = 0.5 / F64(balloon.lettering.copies())
  (message_middle + @turn).floor_mod(1.0)
}

pub fn Scene.front_segment(self, balloon: Balloon) -> Segment {
  segments = balloon.envelope.segments
  (@front(balloon) * F64(segments)).floor().to_int_clamped(0, segments - 1)
}

pub fn Scene.bring_to_front(edit self, balloon: Balloon, segment: Segment) {
  @turn_by((F64(segment) + 0.5) / F64(balloon.envelope.segments) - @front(balloon))
}

// Aloft, the balloon leaves room for its basket.
pub fn Scene.figure(self, balloon: Balloon, strips: Plan? = none) -> Figure {
  bob = 0.008 * (@seconds * 0.7).sin()
  landed = ease(0.0, 1.0, @flatness)
  Pose {
    front: @front(balloon),
    flatness: @flatness,
    center: @size.times(vec2(0.5, 0.45 + bob).mix(vec2(0.508, 0.5), landed)),
    size: @size.times(vec2(0.86, 0.68).mix(vec2(0.92, 0.72), landed)),
  }.figure(balloon.envelope, strips: strips)
}
