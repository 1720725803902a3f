import widgets/dialog

// Each change in these dialogs is made at once and can be undone, so there's no Save or Cancel.
pub view Frame(title: Str, width_in_rem: Int, children: view(), on.close) {
  <dialog.Dialog
    class="frame"
    aria-label={title}
    style.width="{width_in_rem}rem"
    on.close={on.close()}
  >
    <div class="title">
      <h2>{title}</h2>
      <button class="primary" on.click={on.close()}>"Done"</button>
    </div>
    <div class="contents">children()</div>
  </dialog.Dialog>
}
