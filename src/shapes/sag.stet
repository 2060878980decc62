// A circle or an ellipse is drawn as straight pieces. Their sag is how far they cut into it.

// This is a part of the tolerance.
pub const max_sag = 0.01

// This many keep an outline round under a loose tolerance.
pub const min_pieces = 360
