// Where a facility's records came from. An invented one holds its prices level and raises no rent
// by more than 30%, and neither can be assumed of an owner's own.
pub type Origin = invented | own
