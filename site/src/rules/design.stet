// A design is everything that a person chooses. All else is worked out from it.
import json { Json }
import ./envelope { HeightCm }
import ./grid { RowCount, SegmentCount }
import ./layer { Layer }
import ./message { Message }
import ./shape { Shape }
import ./tissue { Tissue }

pub const max_layers = 8

// The first layer is on top.
pub type Layers = List<Layer>
  where it.size <= max_layers and it.all(one => it.count(other => other.id == one.id) == 1)

pub data Design {
  shape: Shape = Shape {},
  height_cm: HeightCm = 80,
  segments: SegmentCount = 24,
  rows: RowCount = 12,
  base: Tissue = :ivory,
  layers: Layers = [],
  message: Message = Message {},
  compensates: Bool = true,
}

Design is Json
