test "all five parts start ticked" {
  expect Ticks().parts() == [:instructions, :chart, :cutting_list, :shopping_list, :templates]
}

test "the last ticked part stays ticked until it has company" {
  var ticks = Ticks()
  for part in Part.all { ticks.set(part, false) }
  expect ticks.parts() == [:templates] and ticks.is_only(:templates)
  ticks.set(:chart, true)
  expect not ticks.is_only(:templates)
  ticks.set(:templates, false)
  expect ticks.parts() == [:chart]
}

test "parts keep their usual order, whichever was ticked first" {
  var ticks = Ticks()
  for part in Part.all { ticks.set(part, false) }
  ticks.set(:cutting_list, true)
  ticks.set(:instructions, true)
  expect ticks.parts() == [:instructions, :cutting_list, :templates]
}
