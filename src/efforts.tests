// How long the other modules' tests let a search run.
import ./search { Effort }

// This is enough to settle a small or a medium generated mast.
pub const ample_work = 1_000_000_000
pub const ample_effort = one_round(ample_work)

pub fn one_round(work: Size) -> Effort { Effort { rounds: 1, work_per_round: work } }
