import widgets/tooltips
import ./desk
import ./house/panel { HousePanel }
import ./timeline/timeline { Timeline }
import ./toolbar { Toolbar }

view Page() {
  <div class="planner">
    <Toolbar/>
    <main>
      if desk.house is some(house) { <HousePanel house={house}/> }
      <Timeline/>
    </main>
    <tooltips.Tooltips/>
  </div>
}
