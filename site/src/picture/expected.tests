// What the tests expect of the picture. These are their own values, so that a slip in the code's
// can't change both.

// With no zoom, the shorter side of the stage is this many radii of the gong.
pub const stage_span = 2.14

// The red of the dark behind the gong, wherever nothing has been drawn.
pub const night_red = 13
