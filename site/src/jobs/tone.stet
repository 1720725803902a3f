// The color that goes with a job's state, on its card and on its badge in a list.
import ../rules/standing { Standing }

pub type Tone = plain | good | doubtful | bad

pub fn tone_of(standing: Standing) -> Tone {
  match standing {
    :clear => :plain
    :recorded(:finished | :passed) => :good
    :unconfirmed | :on_hold(_, _) | :at_risk(_, _) => :doubtful
    :clashing | :recorded(:failed) => :bad
  }
}
