test "a handle that is pulled to where it is changes nothing" (shape: Shape, handle: Handle) {
  var pulled = copy shape
  pulled.pull(handle, shape.position_of(handle))
  expect pulled == shape
}

test "a handle that is pulled too far stops at its limit" {
  var shape = Shape {}
  shape.pull(:belly, vec2(5.0, -3.0))
  expect shape == Shape { width: 100, belly: 0 }
}
