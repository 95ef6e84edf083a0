// A design is everything that a person chooses. All else is worked out from it.
import codec
import json { Json }
import ./envelope { HeightCm }
import ./grid { Panel, RowCount, SegmentCount }
import ./layer { Layer, Motif }
import ./level { Span }
import ./message { Message }
import ./shape { Shape }
import ./tissue { SheetSize, Tissue }

pub const max_layers = 8

// The first layer is on top.
pub type Layers = List<Layer>
  where it.size <= max_layers and it.all(one => it.count(other => other.id == one.id) == 1)

pub data Design {
  shape: Shape = Shape {},
  height_cm: HeightCm = 80,
  segments: SegmentCount = 24,
  rows: RowCount = 12,
  base: Tissue = :ivory,
  layers: Layers = [],
  message: Message = Message {},
  // These are painted by hand. Any that are off the balloon wait for it to grow again.
  patches: Map<Panel, Tissue> = Map(),
  compensates: Bool = true,
  cuts_strips: Bool = false,
  sheet: SheetSize = SheetSize {},
}

Design is Json

// Puts a new layer on top, if there's room for one.
pub fn Design.add_layer(edit self, motif: Motif) {
  if @layers.size == max_layers { return }
  var id: u8 = 0
  while @layers.any(layer => layer.id == id) { id += 1 }
  @layers.insert(0, Layer { ..starting_layer(motif), id })
}

pub fn Design.change_layer(edit self, id: u8, change: fn(edit Layer)) {
  at = @layers.find_where(layer => layer.id == id) else return
  change(edit @layers[at])
}

// Each leaves some panels bare, so that it's plain how layers pile up.
table starting_layer(motif: Motif) -> Layer {
  :spiral   => Layer { motif, tissues: [:ivory, :magenta], thickness: 2, is_flipped: true }
  :chevrons => Layer { motif, tissues: [:ivory, :cobalt], repeats: 8, gap: 4 }
  :diamonds => Layer { motif, tissues: [:cherry, :lemon, :ivory], repeats: 6 }
  :stripes  => Layer { motif, tissues: [:ivory], repeats: 12 }
  :checks   => Layer { motif, tissues: [:black, :ivory], repeats: 12, span: Span { high: 200 } }
  :bands    => Layer { motif, tissues: [:ivory], gap: 2 }
}

pub fn Design.clear_painting(edit self) {
  // The balloon is left with no painting, and none that's out of sight is lost.
  claim every panel: Panel {
    if panel.row < @rows and panel.segment < @segments {
      not @patches.has(panel)
    } else {
      @patches.get(panel) == (old @patches).get(panel)
    }
  }

  (rows, segments) = (@rows, @segments)
  @patches.retain((panel, _) => panel.row >= rows or panel.segment >= segments)
}

// The design as text that can go in a link.
pub fn Design.to_code(self) -> Text { codec.base64_url(json.encode(self)) }

pub fn Design.from_code(code: Str) -> Design? {
  bytes = try codec.from_base64_exact(code, codec.base64_url_safe)
  json.try_decode<Design>(try bytes.utf8())
}
