// Says that what was typed in a field wasn't saved, what's allowed, and which value still stands.
import widgets/toasts
import ../rules/materials { Material, WaitHours }
import ../rules/plan { Plan }
import ../store

pub type Field = drying(Material) | reentry(Material) | address(house: Int)

var times_refused = Map<Field, Int>()

// The notice stays until it's dismissed, the field's value changes, or another takes its place.
pub action report(field: Field) {
  overlap if running

  said = notice(store.saved, field) else return
  times = (@times_refused.get(field) else 0) + 1
  @times_refused[field] = times
  await race(
    () => {
      _ = await toasts.show_with_button(said, "OK", kind: :error, duration: 0s)
    },
    () => {
      await until notice(store.saved, field) != said or @times_refused.get(field) != times
    },
  )
}

// It's none if the house has been removed.
fn notice(plan: Plan, field: Field) -> Text? {
  allowed = "Whole hours from 0 to 336 are allowed"
  match field {
    :drying(material) => {
      still = still_standing(plan.waits.after(material).drying)
      "The {material.noun()}'s drying time wasn't saved. {allowed}. {still}"
    }
    :reentry(material) => {
      still = still_standing(plan.waits.after(material).reentry)
      "The {material.noun()}'s re-entry time wasn't saved. {allowed}, or a blank for none. {still}"
    }
    :address(house) => {
      name = (try plan.house(house)).name
      "The address wasn't saved. Up to 40 characters are allowed, and it can't be blank. It's still {name}."
    }
  }
}

fn still_standing(wait: WaitHours?) -> Text {
  hours = wait else return "There's still none."
  "The wait is still {hours.with_noun("hour", "hours")}."
}
