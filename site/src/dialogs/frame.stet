import widgets/dialog

// Each change in these dialogs is made at once and can be undone, so there's no Save or Cancel.
pub view Frame(title: Str, width_in_rem: Int, children: view(), on.close) {
  // A field only saves what's typed in it once the focus has left it.
  action close() {
    skip if running

    Window.focus("done")
    await next_draw()
    on.close()
  }

  <dialog.Dialog
    class="frame"
    aria-label={title}
    style.width="{width_in_rem}rem"
    on.close={close()}
  >
    <div class="title">
      <h2>{title}</h2>
      <button id="done" class="primary" on.click={close()}>"Done"</button>
    </div>
    <div class="contents">children()</div>
  </dialog.Dialog>
}
