// The two pieces that the timeline is built from.
import ../desk
import ../rules/hours { Span }

// A row, which has a name and then a track that's two weeks long.
pub view Line(name: view(), children: view(), ...div) {
  <div class="line" ...>
    <div class="name">name()</div>
    <div class="track">children()</div>
  </div>
}

// A box on a track, which covers as much of a span as falls in the two weeks.
pub view Stretch(span: Span, children: view(), ...div) {
  if span.overlaps(desk.fortnight.span()) {
    <div
      class="stretch"
      style.left="{desk.fortnight.percent(span.from)}%"
      style.width="{desk.fortnight.width(span)}%"
      ...
    >
      children()
    </div>
  }
}
