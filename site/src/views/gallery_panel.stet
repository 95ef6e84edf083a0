// Finished designs to start from.
import ../opening { open_balloon }
import ../rules/balloon { Balloon }
import ../rules/gallery { Example }
import ../studio
import ./portrait { Portrait }

pub view GalleryPanel() {
  <h2>"Start from a balloon"</h2>
  <p class="hint">"Pick one, and then give it your own shape, colors and message."</p>
  <div class="examples">
    for example in gallery.examples { <Choice example={example}/> }
  </div>
}

view Choice(example: Example) {
  live balloon = Balloon(example.design)

  <button
    class="plain"
    aria-label={example.name}
    aria-pressed={studio.design == example.design}
    on.click={await open_balloon(example.design, example.name)}
  >
    <Portrait balloon={@balloon} pixels={224}/>
    <strong>{example.name}</strong>
    <span class="hint">"{@balloon.panel_count().with_commas()} panels"</span>
  </button>
}
