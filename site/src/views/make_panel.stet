// The controls for how the model is cut and from what, and the tissue that this takes.
import ../pattern/shopping_list { ShoppingList }
import ../rules/tissue { max_sheet_cm, min_sheet_cm }
import ../studio
import ./controls { Slider, Switch }

pub view MakePanel() {
  <h2>"Pieces"</h2>
  <Switch
    label="Cut strips"
    is_on={studio.design.cuts_strips}
    on.switch={studio.revise(design => design.cuts_strips = value)}
  />
  <p class="hint">
    "Panels of one tissue that follow one another up a segment are cut as one strip, as far as a sheet allows."
  </p>
  <p id="pieces" role="status">
    <strong>"{studio.plan.piece_count().with_commas()} pieces"</strong>
    " to cut, and the cap."
  </p>
  <h2>"Tissue"</h2>
  <Sizes/>
  <h2>"Shopping list"</h2>
  <ShoppingList/>
}

view Sizes() {
  live sheet = studio.design.sheet

  <div>
    <Slider
      label="Sheet width"
      now={@sheet.width_cm}
      min={min_sheet_cm}
      max={max_sheet_cm}
      reading="{@sheet.width_cm} cm"
      on.slide={studio.adjust(design => design.sheet.width_cm = value)}
    />
    <Slider
      label="Sheet length"
      now={@sheet.length_cm}
      min={min_sheet_cm}
      max={max_sheet_cm}
      reading="{@sheet.length_cm} cm"
      on.slide={studio.adjust(design => design.sheet.length_cm = value)}
    />
  </div>
}
