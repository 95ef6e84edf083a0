// The sewing pattern, as it's previewed and printed.
import ../rules/message_fault { message_faults }
import ../rules/paper { arrange, heading_height, printable_width }
import ../studio
import ./chart { Chart }
import ./cover { Cover }
import ./layouts { Layouts }
import ./lists { CuttingList, SeamLengths }
import ./shopping_list { ShoppingList }
import ./template_pages { TemplatePage }
import ./tick_boxes { TickBoxes }

live faults = message_faults(studio.balloon)

pub view Booklet() {
  live parts = tick_boxes.ticks.parts()

  <div
    class="desk"
    style.--printable-width="{printable_width}mm"
    style.--heading-height="{heading_height}mm"
  >
    <TickBoxes/>
    <div class="booklet light">
      for part in @parts {
        is_first = part == @parts[0]
        match part {
          :instructions => <Leaf is_first={is_first}><Cover/></Leaf>
          :chart => <Leaf is_first={is_first}><Chart/></Leaf>
          :cutting_list => <Leaf is_first={is_first}><CuttingList/><SeamLengths/></Leaf>
          :shopping_list => <Leaf is_first={is_first}>
            <h2>"Shopping list"</h2><ShoppingList/><Layouts/>
          </Leaf>
          :templates => <Templates is_first={is_first}/>
        }
      }
    </div>
  </div>
}

// A leaf begins a page, and may run on over more.
view Leaf(is_first: Bool = false, children: view() = view() {}) {
  <article class="leaf">
    if is_first { <Warnings/> }
    children()
  </article>
}

view Templates(is_first: Bool) {
  live stencils = studio.plan.needed_stencils()
  live arranged = arrange(@stencils.map(it => it.box))

  // Templates fill their pages, so warnings that would head them get a page of their own.
  if is_first and not @faults.is_empty() { <Leaf is_first={true}/> }
  for i, page in @arranged key i {
    <Leaf>
      <TemplatePage page={page} stencils={@stencils} number={i + 1} count={@arranged.size}/>
    </Leaf>
  }
}

view Warnings() {
  for fault in @faults {
    <p id={fault.id}><b>"The message {fault.complaint}. "</b>{fault.detail(studio.balloon)}</p>
  }
}
