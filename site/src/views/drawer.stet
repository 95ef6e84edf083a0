// The drawer beside the stage, which has a tab for each part of the design.
import widgets/tabs
import ../rules/message_fault { MessageFault }
import ../studio
import ./colors_panel { ColorsPanel }
import ./gallery_panel { GalleryPanel }
import ./make_panel { MakePanel }
import ./message_panel { MessagePanel }
import ./shape_panel { ShapePanel }

table Part | label: Str {
  shape    | "Shape"
  colors   | "Colors"
  message  | "Message"
  make     | "Make"
  gallery  | "Gallery"
}

var open_part = Part.shape

pub fn open_message() {
  @open_part = :message
  Window.focus("words")
}

pub view Drawer() {
  // A slider or a text field sends `change` when the person has finished with it.
  <aside class="drawer" aria-label="Design" on.change={studio.settle()}>
    <tabs.Tabs
      id="parts"
      aria-label="Parts of the design"
      items={Part.all}
      selected={@open_part}
      on.select={@open_part = value}
    >
      view label(part) {
        {part.label}
        if part == :message and MessageFault.too_wide.is_in(studio.balloon) {
          <span class="badge danger">"Too wide"</span>
        }
      }
    </tabs.Tabs>
    <tabs.Panel id="parts" class="drawer-panel">
      match @open_part {
        :shape => <ShapePanel/>
        :colors => <ColorsPanel/>
        :message => <MessagePanel/>
        :make => <MakePanel/>
        :gallery => <GalleryPanel/>
      }
    </tabs.Panel>
  </aside>
}
