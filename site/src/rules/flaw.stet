// The ways in which a layer's motif can be lost on the balloon, and what would bring it back.
import ./balloon { Balloon }
import ./design { Design }
import ./grid
import ./layer { Cloth, Layer }
import ./level { Span }

pub type Flaw = unseen | backward | crowded

pub table Remedy | label: Str {
  thinner        | "less thickness"
  fewer_repeats  | "fewer repeats"
  less_lean      | "less lean"
  all_rows       | "more rows"
  finer_balloon  | "a balloon with more rows"
}

pub fn Flaw.is_in(self, layer: Layer, cloth: Cloth) -> Bool {
  match self {
    :unseen => layer.has_unseen_repeats(cloth)
    :backward => not layer.backward_rows(cloth).is_empty()
    :crowded => not layer.crowded_out(cloth).is_empty()
  }
}

// The remedies that end this flaw at some setting, and bring no flaw that the layer didn't have.
pub fn Flaw.remedies(self, layer: Layer, design: Design, cloth: Cloth) -> List<Remedy> {
  unwanted = [self] + Flaw.all.filter(other => not other.is_in(layer, cloth))
  Remedy.all.filter(remedy => {
    tried_on = if remedy == :finer_balloon { finest_cloth(design) } else { cloth }
    remedy.settings(layer, cloth).any(tried => not unwanted.any(it => it.is_in(tried, tried_on)))
  })
}

fn Remedy.settings(self, layer: Layer, cloth: Cloth) -> List<Layer> {
  match self {
    :thinner => below(layer.thickness).map(thickness => Layer { ..layer, thickness })
    :fewer_repeats => {
      counts = below(layer.repeats).filter(count => cloth.segments % count == 0)
      counts.map(repeats => Layer { ..layer, repeats })
    }
    :less_lean => below(layer.lean).map(lean => Layer { ..layer, lean })
    :all_rows => [Layer { ..layer, span: Span {} }]
    :finer_balloon => [layer]
  }
}

// The settings of a slider that begins at 1, up to but not including this one.
fn below(setting: Int) -> List<Int> { List.filled_by(setting - 1, i => i + 1) }

fn finest_cloth(design: Design) -> Cloth {
  Balloon(Design { ..design, rows: grid.max_rows, layers: [] }).cloth
}
