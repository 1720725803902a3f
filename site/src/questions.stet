// Every question that the page asks.
import widgets/dialog
import widgets/toasts
import ./store

// Returns whether to go ahead. The words have to be about the plan as it's now shown.
pub fn ask(title: Str, detail: Str, accept: Str, is_destructive: Bool = false) -> Bool {
  // The harm: a yes never counts for a plan that she wasn't asked about.
  claim if result { store.saved.is_same_but_for_weeks(old store.saved) }

  asked_about = copy store.saved
  is_sure =
    await dialog.confirm(title, detail: detail, accept: accept, is_destructive: is_destructive)
  if not is_sure { return false }

  store.read_again()
  if store.saved.is_same_but_for_weeks(asked_about) { return true }
  toasts.show(
    "The plan changed while you were being asked, so your yes has changed nothing.",
    kind: :warning,
    duration: 10s,
  )
  false
}
