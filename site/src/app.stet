import widgets/tooltips
import ./timeline/timeline { Timeline }

view Page() {
  <main>
    <h1>"Before It Gets Covered"</h1>
    <Timeline/>
    <tooltips.Tooltips/>
  </main>
}
