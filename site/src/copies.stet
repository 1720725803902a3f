// Saving the plan to a file, and opening one.
import locale
import widgets/toasts
import ./questions
import ./rules/plan { Plan }
import ./rules/plan_file
import ./store

pub fn save() {
  name = if locale.local_date(Clock.now()) is some(today) { "plan-{today}" } else { "plan" }
  Files.download(Files.from_bytes("{name}.json", "application/json", plan_file.write(store.saved)))
}

pub action open(file: File) {
  queue if running

  name = Files.name(file)
  opened = await read_plan(file) else {
    toasts.show(
      "{name} isn't a readable plan, so nothing has changed.",
      kind: :error,
      duration: 15s,
    )
    return
  }

  houses = opened.houses.size.with_noun("house", "houses")
  is_sure = await questions.ask(
    "Replace your plan with {name}?",
    detail: "That copy has {houses}. Your houses, jobs and waiting times will all be replaced.",
    accept: "Replace",
    is_destructive: true,
  )
  if not is_sure { return }
  store.restore(opened)
  toasts.show("Opened {name}. Undo brings back your plan.")
}

fn read_plan(file: File) -> Plan? { plan_file.parse(try await Files.read_text(file)) }
