// One press of a key is one step of Undo, however long it's held. To give a control that, put it in
// a `HeldKeys`, and have it answer the key inside `as_part_of_the_press`.
import ./store

// Only one control has the focus, so they can all share this.
var is_repeat = false

// A control that reads the keys itself gives this tag its `on.keydown`, which runs after the one
// here. A key may already be down when the focus arrives, and that begins a new step too.
pub view HeldKeys(children: view(), ...div) {
  <div
    on.keydown={@is_repeat = event.repeat}
    on.keyup={@is_repeat = false}
    on.focusin={
      @is_repeat = false
      store.close_step()
    }
    ...
  >
    children()
  </div>
}

// What `answer` changes is a new step at the press, and joins that step at each repeat.
pub fn as_part_of_the_press(answer: fn()) {
  if @is_repeat { return store.join_open_step(answer) }
  store.close_step()
  answer()
}
