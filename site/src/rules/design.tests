test "any design comes back from its code" (design: Design) {
  expect Design.from_code(design.to_code()) == design
}

test "a code that breaks a limit is refused" {
  text = each(
    `{"rows":5}`,
    `{"sheet":{"width_cm":19}}`,
    `{"sheet":{"width_cm":151}}`,
    `{"sheet":{"length_cm":19}}`,
    `{"sheet":{"length_cm":151}}`,
    `{"sheet":{"width_cm":50.5}}`,
    `{"layers":[{"motif":"spiral","tissues":[]}]}`,
    `{"layers":[{"motif":"spiral","tissues":["navy"],"thickness":0}]}`,
    `{"layers":[{"motif":"bands","tissues":["navy"]},{"motif":"bands","tissues":["navy"]}]}`,
  )

  expect Design.from_code(codec.base64_url(text)) is none
}

test "a new layer takes an id that's free" {
  var design = Design {}
  for motif in Motif.all { design.add_layer(motif) }
  design.layers.retain(layer => layer.id != 2)
  for _ in 0..9 { design.add_layer(:bands) }
  expect design.layers.map(layer => layer.id) == [7, 6, 2, 5, 4, 3, 1, 0]
}
