// All that decides which of a task's items are sampled: the levels and the seed.
import ./draw { Seed }
import ./ladder { Ladder }

// An office that only ever has one plan needn't name it.
pub data Plan { name: Text = "", ladder: Ladder, seed: Seed }

// A levels file with no plan column gives a plan with no name. A log can't adopt that plan, and a
// report doesn't show it.
internal fn Plan.has_name(self) -> Bool { @name != "" }
