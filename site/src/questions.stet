// Every question that the page asks.
import widgets/dialog
import ./rules/plan { Plan }
import ./store

// Returns whether to go ahead. The words have to be about the plan as it's now shown.
pub fn ask(title: Str, detail: Str, accept: Str, is_destructive: Bool = false) -> Bool {
  // The harm: a yes never counts for a plan that she wasn't asked about.
  claim if result { store.saved.is_same_but_for_weeks(old store.saved) }

  await dialog.confirm(title, detail: detail, accept: accept, is_destructive: is_destructive)
}
