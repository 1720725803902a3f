// Why a change to the plan wasn't made. `words.why_refused` has the sentence for each case.
import ./hours { Hour }
import ./job { Job, Record }
import ./materials { Material }

// A Material is that of the layer whose record is in the way.
pub type Refusal =
  | closed_off(Record)
  | layer_stays(Material)
  | order_stays(Material)
  | inspection_stays(Material)
  | work_rests_on_it(Material)
  | inspection_rests_on_it(Material)
  | repair_rests_on_it(Material)
  | not_over(Hour)
  | rests_on_unrecorded(Job)
