// What a mark says of the player's sheet so far.

// These are drawn as an empty seal, a green one and a red one. Only a mistake disagrees, and never
// a sheet that's just unfinished.
pub type Standing = untested | agrees | disagrees
