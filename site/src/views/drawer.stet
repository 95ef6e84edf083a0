// The drawer beside the stage, which has the tabs of controls for the design.
import widgets/tabs
import ../rules/message_fault { MessageFault }
import ../studio
import ./colors_panel { ColorsPanel }
import ./gallery_panel { GalleryPanel }
import ./make_panel { MakePanel }
import ./message_panel { MessagePanel }
import ./shape_panel { ShapePanel }

table DrawerTab | label: Str {
  shape         | "Shape"
  colors        | "Colors"
  message       | "Message"
  make          | "Make"
  gallery       | "Gallery"
}

var chosen_tab = DrawerTab.shape

pub fn open_message() {
  @chosen_tab = :message
  Window.focus("words")
}

pub view Drawer() {
  // A slider or a text field sends `change` when the person has finished with it.
  <aside class="drawer" aria-label="Design" on.change={studio.settle()}>
    <tabs.Tabs
      id="parts"
      aria-label="Parts of the design"
      items={DrawerTab.all}
      selected={@chosen_tab}
      on.select={@chosen_tab = value}
    >
      view label(tab) {
        {tab.label}
        if tab == :message and MessageFault.too_wide.is_in(studio.balloon) {
          <span class="badge danger">"Too wide"</span>
        }
      }
    </tabs.Tabs>
    <tabs.Panel id="parts" class="drawer-panel">
      match @chosen_tab {
        :shape => <ShapePanel/>
        :colors => <ColorsPanel/>
        :message => <MessagePanel/>
        :make => <MakePanel/>
        :gallery => <GalleryPanel/>
      }
    </tabs.Panel>
  </aside>
}
