// The sewing pattern, as it's previewed and printed.
import ../rules/sheets { arrange }
import ../studio
import ./chart { Chart }
import ./cover { Cover }
import ./layouts { Layouts }
import ./lists { CuttingList, SeamLengths }
import ./shopping_list { ShoppingList }
import ./template_sheets { TemplateSheet }

pub view Booklet() {
  live stencils = studio.plan.needed_stencils()
  live arranged = arrange(@stencils.map(it => it.box))

  <div class="booklet light">
    <article class="leaf"><Cover/></article>
    <article class="leaf"><Chart/></article>
    <article class="leaf"><CuttingList/><SeamLengths/></article>
    <article class="leaf"><h2>"Shopping list"</h2><ShoppingList/><Layouts/></article>
    for i, sheet in @arranged key i {
      <article class="leaf">
        <TemplateSheet sheet={sheet} stencils={@stencils} number={i + 1} count={@arranged.size}/>
      </article>
    }
  </div>
}
