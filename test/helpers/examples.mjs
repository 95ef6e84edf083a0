// The parts, tissues and designs that several of the scripts use.
export const parts = ["Instructions", "Assembly chart", "Cutting list", "Shopping list", "Templates"];
export const tissues = [
  "cherry", "coral", "orange", "lemon", "lime", "forest", "teal", "sky",
  "cobalt", "navy", "violet", "magenta", "rose", "ivory", "silver", "black",
];

export const spiral = { motif: "spiral", tissues: ["cherry", "orange", "lemon", "lime", "teal", "violet"] };

// These two are the Gallery's, with strips on.
export const fiesta = {
  segments: 48, rows: 20, base: "navy", cuts_strips: true, layers: [{ ...spiral, thickness: 2 }],
  message: { words: "SOAR", ink: "ivory", banner: "navy", copies: 2 },
};
export const lantern = {
  segments: 16, rows: 12, height_cm: 40, cuts_strips: true,
  shape: { width: 80, belly: 45, shoulders: 62, waist: 92, mouth: 35 },
  layers: [
    { motif: "bands", tissues: ["violet", "magenta", "coral", "orange", "lemon", "ivory"], thickness: 2 },
  ],
};
