import ../helpers { in_strips, plan_of }
import ../rules/shape { Shape }
import ../rules/template { edge_length, templates }

const pose = Pose { front: 0.5, center: vec2(300.0, 200.0), size: vec2(600.0, 400.0) }

fn small_envelope() -> Envelope { Envelope(Shape {}, 60, 12, 6) }

test "laid flat, each panel is drawn once, in the shape of its template, inside the frame" {
  figure = Pose { ..pose, front: 0.1, flatness: 1.0 }.figure(small_envelope())
  flat = templates(small_envelope())
  expect figure.faces.size == 72 and Set.of(figure.faces.map(face => face.panel)).size == 72
  for face in figure.faces {
    expect face.is_outside
    for i, rung in face.rungs {
      diagonal = edge_length([flat[face.panel.row].left[0], flat[face.panel.row].right[i]])
      expect ((rung.right - face.rungs[0].left).length() / figure.scale).is_near(diagonal, 0.01)
      expect 0.0 <= rung.left.x < rung.right.x <= 600.0 and 0.0 <= rung.left.y <= 400.0
    }
  }
}

test "on a whole balloon, the near half shows, from left to right, with no gaps" {
  faces =
    pose.figure(small_envelope()).faces.filter(face => face.is_outside and face.panel.row == 2)
  expect faces.map(face => face.panel.segment) == [3, 4, 5, 6, 7, 8]
  for i in 1..faces.size {
    for step, rung in faces[i].rungs {
      expect rung.left.x < rung.right.x
      expect (rung.left - faces[i - 1].rungs[step].right).length() < 0.001
    }
  }
}

test "a point on the screen finds the panel that's drawn there" {
  figure = Pose { ..pose, flatness: each(0.0, 0.5, 1.0) }.figure(small_envelope())
  expect figure.panel_at(vec2(1.0, 1.0)) is none
  for face in figure.faces {
    if face.is_outside and face.rungs.size > 2 {
      expect figure.panel_at(face.middle()) == face.panel
    }
  }
}

test "laid flat, each strip is drawn in one piece, in its own shape, with a gap at each end" {
  plan = plan_of(in_strips("Fiesta", length_cm: 30))
  figure = Pose { ..pose, flatness: 1.0 }.figure(plan.balloon.envelope, strips: plan)
  pieces = figure.pieces else panic("no strips are shown")
  expect pieces.size == 690 and figure.faces.size == 960
  for piece in pieces {
    run = plan.run_of(piece.panel)
    expect piece.rungs.size == run.row_count() * steps_per_row + 1
    (low, high) = (piece.rungs[0].left.y, piece.rungs[piece.rungs.size - 1].left.y)
    length = plan.flat[run.last].top()[0].point().y - plan.flat[run.first].bottom()[0].point().y
    expect 1.0 < length * figure.scale - (low - high) < 2.01
  }
}

test "strips change nothing on a whole balloon, and dividing one moves no panel" {
  (long, short) = (plan_of(in_strips("Fiesta")), plan_of(in_strips("Fiesta", length_cm: 30)))
  envelope = long.balloon.envelope
  expect pose.figure(envelope, strips: long) == pose.figure(envelope)
  flat = Pose { ..pose, flatness: each(0.6, 0.8, 1.0) }
  expect flat.figure(envelope, strips: long).faces == flat.figure(envelope, strips: short).faces
}
