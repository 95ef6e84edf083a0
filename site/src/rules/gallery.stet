// Finished designs to start from.
import ./design { Design }
import ./layer { Layer }
import ./message { Message }

pub const fiesta = Design {
  segments: 48,
  rows: 20,
  base: :navy,
  layers: [
    Layer {
      motif: :spiral,
      tissues: [:cherry, :orange, :lemon, :lime, :teal, :violet],
      repeats: 4,
      thickness: 2,
    },
  ],
  message: Message { words: "SOAR", ink: :ivory, banner: :navy, level: 520, copies: 2 },
}
