// All that decides which of a task's items are sampled: the levels and the seed.
import ./draw { Seed }
import ./ladder { Ladder }

// An office that only ever has one plan needn't name it.
pub data Plan { name: Text = "", ladder: Ladder, seed: Seed }
