// Phones each way up, both sides of each change of layout, and the windows that leave the map least room.
export const windows = [
  [320, 640], [390, 844], [480, 800], [640, 800], [641, 360], [900, 900], [901, 620], [1000, 700],
  [1200, 620], [1366, 768], [1920, 1080],
];

// The usual size, the largest that's promised, and one between.
export const fontSizes = [16, 19, 24];
