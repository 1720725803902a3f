// What the coordinator is looking at. None of this is saved.
import ./rules/plan { Plan }
import ./rules/review { review }
import ./store
import ./timeline/axis { Axis }

pub live shown: Plan = store.saved
pub live jobs = review(@shown)
pub live fortnight = Axis.from_week(@shown.first_week)
