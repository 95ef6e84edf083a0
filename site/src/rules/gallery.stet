// Finished designs to start from.
import ./design { Design }
import ./layer { Layer }
import ./level { Span }
import ./message { Message }
import ./shape { Shape }

pub data Example { key name: Text, design: Design }

pub const examples = [
  Example { name: "Fiesta", design: fiesta },
  Example { name: "Mesa", design: mesa },
  Example { name: "Peppermint", design: peppermint },
  Example { name: "Montgolfier", design: montgolfier },
  Example { name: "Sweetheart", design: sweetheart },
  Example { name: "Racer", design: racer },
  Example { name: "Lagoon", design: lagoon },
  Example { name: "Lantern", design: lantern },
  Example { name: "First flight", design: first_flight },
]

pub const fiesta = Design {
  segments: 48,
  rows: 20,
  base: :navy,
  layers: [
    Layer {
      motif: :spiral,
      tissues: [:cherry, :orange, :lemon, :lime, :teal, :violet],
      thickness: 2,
    },
  ],
  message: Message { words: "SOAR", ink: :ivory, banner: :navy, copies: 2 },
}

const mesa = Design {
  shape: Shape { width: 56, belly: 66 },
  segments: 48,
  rows: 24,
  base: :navy,
  layers: [
    Layer {
      motif: :chevrons,
      tissues: [:magenta, :cherry, :orange, :lemon, :ivory],
      repeats: 6,
      gap: 4,
    },
  ],
}

const peppermint = Design {
  shape: Shape { width: 38, belly: 40, shoulders: 4, waist: 30, mouth: 20 },
  segments: 36,
  rows: 22,
  layers: [
    Layer { motif: :spiral, tissues: [:cherry, :cherry, :ivory, :teal], repeats: 4, thickness: 2 },
  ],
}

const montgolfier = Design {
  shape: Shape { width: 36, belly: 52, shoulders: 26, waist: 22, mouth: 62 },
  segments: 48,
  rows: 21,
  base: :cobalt,
  layers: [
    Layer {
      id: 0,
      motif: :diamonds,
      tissues: [:cherry, :ivory, :lemon, :navy],
      repeats: 6,
      span: Span.of_rows(6, 12, 21),
    },
    Layer {
      id: 1,
      motif: :stripes,
      tissues: [:cherry, :cherry, :lemon],
      repeats: 16,
      span: Span.of_rows(0, 2, 21),
    },
    Layer {
      id: 2,
      motif: :bands,
      tissues: [:lemon, :orange],
      gap: 9,
      span: Span.of_rows(3, 20, 21),
    },
  ],
  message: Message { ink: :lemon, banner: :navy },
}

const sweetheart = Design {
  shape: Shape { width: 62, belly: 88, shoulders: 80, waist: 50, mouth: 8 },
  height_cm: 60,
  segments: 32,
  rows: 22,
  base: :ivory,
  layers: [Layer { motif: :stripes, tissues: [:magenta, :rose], repeats: 16 }],
  message: Message { words: "♥", ink: :cherry, banner: :ivory, level: 480, copies: 4 },
}

const racer = Design {
  shape: Shape { width: 12, belly: 50, shoulders: 30, waist: 62, mouth: 25 },
  segments: 24,
  rows: 18,
  base: :lemon,
  layers: [Layer { motif: :checks, tissues: [:black, :ivory], repeats: 12 }],
  message: Message { words: "27", ink: :black, banner: :lemon, level: 480, copies: 2 },
}

const lagoon = Design {
  shape: Shape { width: 52, belly: 58, waist: 20 },
  segments: 48,
  rows: 24,
  base: :navy,
  layers: [
    Layer { id: 0, motif: :spiral, tissues: [:ivory, :sky, :sky], repeats: 4 },
    Layer {
      id: 1,
      motif: :spiral,
      tissues: [:lime, :teal],
      repeats: 4,
      thickness: 2,
      is_flipped: true,
    },
  ],
  message: Message { banner: :ivory },
}

const lantern = Design {
  shape: Shape { width: 80, belly: 45, shoulders: 62, waist: 92, mouth: 35 },
  height_cm: 40,
  segments: 16,
  rows: 12,
  layers: [
    Layer {
      motif: :bands,
      tissues: [:violet, :magenta, :coral, :orange, :lemon, :ivory],
      thickness: 2,
    },
  ],
}

// This one has the fewest panels that a balloon can.
const first_flight = Design {
  height_cm: 40,
  segments: 8,
  rows: 6,
  layers: [Layer { motif: :spiral, tissues: [:cherry, :lemon, :cobalt, :ivory], repeats: 2 }],
}
