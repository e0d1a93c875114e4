// Short lines and large ones each have a shortcut, which gives the general code's answer or none.

// A shortcut doesn't apply, so the general code has to give the answer, or say why there's none.
pub data Declined {}
