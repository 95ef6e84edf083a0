import ./balloon { Balloon }
import ./repeat

test "no example sets off a warning" {
  for example in examples {
    balloon = Balloon(example.design)
    expect not balloon.lettering.is_too_wide() and not balloon.has_faint_letters()
    for layer in example.design.layers {
      expect layer.crowded_out(balloon.cloth).is_empty()
      expect not layer.has_unseen_repeats(balloon.cloth)
      expect layer.backward_rows(balloon.cloth).is_empty()
      expect repeat.snap(layer.repeats, example.design.segments) == layer.repeats
    }
  }
}
