import widgets/shortcuts
import widgets/toasts
import widgets/tooltips
import ./commands
import ./desk
import ./dialogs/house_editor { HouseEditor }
import ./house/panel { HousePanel, NoHouses }
import ./jobs/clash_list { ClashList }
import ./timeline/legend { Legend }
import ./timeline/timeline { Timeline }
import ./toolbar { Toolbar }

view Page() {
  var listener = shortcuts.Listener()

  <div
    class="planner"
    on.keydown={if @listener.press(event, commands.all) is some(id) { commands.run(id) }}
  >
    <Toolbar/>
    <main>
      if desk.house is some(house) { <HousePanel house={house}/> } else { <NoHouses/> }
      <ClashList/>
      <Timeline/>
    </main>
    <Legend/>
    <HouseEditor/>
    <toasts.ToastList/>
    if desk.held is none { <tooltips.Tooltips/> }
  </div>
}
