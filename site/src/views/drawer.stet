// The drawer beside the stage, which has a tab for each part of the design.
import widgets/tabs
import ../studio
import ./colors_panel { ColorsPanel }
import ./shape_panel { ShapePanel }

table Part | label: Str {
  shape    | "Shape"
  colors   | "Colors"
}

var open_part = Part.shape

pub view Drawer() {
  // A slider or a text field sends `change` when the person has finished with it.
  <aside class="drawer" aria-label="Design" on.change={studio.settle()}>
    <tabs.Tabs
      id="parts"
      aria-label="Parts of the design"
      items={Part.all}
      selected={@open_part}
      on.select={@open_part = value}
    >
      view label(part) { {part.label} }
    </tabs.Tabs>
    <tabs.Panel id="parts" class="drawer-panel">
      match @open_part {
        :shape => <ShapePanel/>
        :colors => <ColorsPanel/>
      }
    </tabs.Panel>
  </aside>
}
