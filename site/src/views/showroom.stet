// The large part of the page, with a tab for each way of looking at the design.
import widgets/tabs
import ../pattern/booklet { Booklet }
import ../scene/scene { Sight }
import ./stage { Stage }

pub view Showroom() {
  <section class="showroom">
    <tabs.Tabs
      id="sights"
      class="sights"
      aria-label="Ways to look"
      items={Sight.all}
      selected={stage.sight}
      on.select={stage.show(value)}
    >
      view label(sight) { {sight.label} }
    </tabs.Tabs>
    <tabs.Panel id="sights" class="sight">
      if stage.sight == :pattern { <Booklet/> } else { <Stage/> }
    </tabs.Panel>
  </section>
}
