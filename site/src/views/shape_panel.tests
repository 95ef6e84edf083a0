import test_tabs { css }
import ../helpers { open_room }

with test_tabs

test "the sliders set the number of panels and the model's size" {
  tab = open_room()
  tab.type("Segments", "13")
  tab.type("Rows", "7")
  tab.type("Model height", "50")
  tab.type("Width", "100")
  expect tab.texts(css("#summary")) == ["A tissue model of 91 panels, 50 cm tall and 64 cm wide"]
}

test "a pin follows the pointer until it is let go" {
  tab = open_room()
  tab.point_at(css("#outline"), 255.0, 87.0)
  tab.pointer_down()
  tab.point_at(css("#outline"), 330.0, 200.0)
  tab.pointer_up()
  tab.point_at(css("#outline"), 180.0, 20.0)
  expect tab.value("Width") == "100" and tab.value("Widest point") == "0"
}

test "a pin is dropped if the touch is interrupted" {
  tab = open_room()
  tab.finger_down(css("#outline"), 255.0, 87.0)
  tab.cancel_touch()
  tab.point_at(css("#outline"), 330.0, 200.0)
  expect tab.value("Width") == "50"
}

test "panels that are too thin to glue get a word of advice" {
  tab = open_room()
  expect not tab.has_text(css("aside"), "fiddly")
  tab.type("Model height", "30")
  expect tab.has_text(css("aside"), "narrow to 2.5 mm at the crown, which is fiddly")
}
