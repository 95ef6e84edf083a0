// The pile of color rules, and the base tissue under it.
import icons { Icon }
import extra/sortable { Sortable }
import widgets/menus
import ../rules/design { max_layers }
import ../rules/layer { Layer, Motif }
import ../studio
import ./brush { PatchCount }
import ./controls { Swatch, Switch, TissuePicker }
import ./layer_editor { LayerEditor }

var chosen_id: u8? = none

live layers: List<Layer> = studio.design.layers
live open_layer: Layer? = @layers.first_where(layer => layer.id == @chosen_id) else @layers.first()

fn add_layer(motif: Motif) {
  studio.revise(design => design.add_layer(motif))
  @chosen_id = @layers[0].id
}

fn move_layer(move: sortable.Move<u8>) {
  var reordered = @layers
  move.apply(edit reordered, layer => layer.id)
  studio.revise(design => design.layers = reordered)
  @chosen_id = move.id
}

pub view ColorsPanel() {
  <div class="row">
    <h2>"Layers"</h2>
    <menus.Menu class="small" disabled={@layers.size == max_layers}>
      view label() { <Icon name={icons.plus}/>"Add a layer" }
      for motif in Motif.all {
        <menus.MenuItem on.click={add_layer(motif)}>{motif.label}</menus.MenuItem>
      }
    </menus.Menu>
  </div>
  if @layers.is_empty() {
    <p class="hint">"There are no layers yet. Add a spiral, or some chevrons."</p>
  } else {
    <Sortable
      class="layers"
      items={@layers}
      id={layer => layer.id}
      name={layer => layer.motif.label}
      label="Layers, from the top down"
      on.move={move_layer(value)}
    >
      view row(layer) { <LayerRow layer={layer}/> }
    </Sortable>
  }
  <div class="setting">
    <span>"Base tissue"</span>
    <div class="row">
      <TissuePicker
        name="Base tissue"
        chosen={studio.design.base}
        on.pick={studio.revise(design => design.base = value)}
      />
      <span class="hint">"shows where no layer covers it"</span>
    </div>
  </div>
  if @open_layer is some(layer) { <LayerEditor key={layer.id} layer={layer}/> }
  <h2>"Narrow rows"</h2>
  <Switch
    label="Compensate for narrow rows"
    is_on={studio.design.compensates}
    on.switch={studio.revise(design => design.compensates = value)}
  />
  <p class="hint">
    "Toward the mouth and the crown, slanting patterns take longer steps to keep their angle, and "
    "letters spread over more segments."
  </p>
  <h2>"By hand"</h2>
  <PatchCount/>
}

view LayerRow(layer: Layer) {
  <button
    class="plain layer"
    aria-pressed={@open_layer?.id == layer.id}
    on.click={@chosen_id = layer.id}
  >
    <span>{layer.motif.label}</span>
    for i, tissue in layer.tissues key i { <Swatch tissue={tissue}/> }
  </button>
  <button
    class="ghost icon small"
    aria-label="Remove {layer.motif.label}"
    on.click={studio.revise(design => design.layers.retain(other => other.id != layer.id))}
  >
    <Icon name={icons.trash_2}/>
  </button>
}
