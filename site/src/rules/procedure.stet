// How the ghost chooses his disputes. A save holds only the moves, so a hearing keeps the procedure
// that it was begun under. Only old saves and links have the original one.
pub type Procedure = original | revised
