// The selected house, as it will be at the cursor.
import icons { Icon }
import widgets/tabs
import ../calendar
import ../desk
import ../dialogs/house_editor
import ../edits
import ../rules/plan { House }
import ../rules/snapshot { Snapshot }
import ../sample
import ../wall_clock
import ../timeline/axis { hours_shown }
import ./cutaway { Cutaway }
import ./layer_list { LayerList }

pub view HousePanel(house: House) {
  live snapshot = Snapshot(desk.shown, house, desk.cursor)

  <section class="panel" aria-label="Cutaway">
    <header>
      <tabs.Tabs
        id="houses"
        class="houses"
        aria-label="Houses"
        items={desk.shown.houses.map(it => it.id)}
        selected={house.id}
        on.select={desk.show_house(value)}
      >
        view label(id) { {desk.shown.house(id)?.name else ""} }
      </tabs.Tabs>
      <button class="ghost small" on.click={house_editor.open(house.id)}>
        <Icon name={icons.pencil}/>"Edit house"
      </button>
      <button class="ghost small" on.click={house_editor.add_house()}>
        <Icon name={icons.plus}/>"Add a house"
      </button>
    </header>
    <tabs.Panel id="houses" class="body">
      <div class="picture">
        <Cutaway
          snapshot={@snapshot}
          hour_of_day={desk.cursor % 24}
          label="A cutaway of {house.name}, whose layers are listed next"
        />
        <Scrubber/>
      </div>
      <LayerList snapshot={@snapshot}/>
    </tabs.Panel>
  </section>
}

view Scrubber() {
  live hours_in: Int = desk.cursor - desk.fortnight.first_hour

  <div class="scrubber">
    <button
      class="icon small"
      aria-label={if desk.is_playing { "Pause" } else { "Play the two weeks" }}
      on.click={desk.toggle_playing()}
    >
      <Icon name={if desk.is_playing { icons.pause } else { icons.play }}/>
    </button>
    <strong class="when">{calendar.day_and_time(desk.cursor)}</strong>
    <input
      type="range"
      aria-label="Time cursor"
      aria-valuetext={calendar.day_and_time(desk.cursor)}
      min="0"
      max={hours_shown - 1}
      value={@hours_in}
      on.input={desk.move_cursor(desk.fortnight.first_hour + value)}
    />
  </div>
}

pub view NoHouses() {
  fn add_samples() {
    week = wall_clock.read_afresh().next_week()
    edits.make(plan => sample.add_houses(edit plan, week))
  }

  <section class="empty">
    <h3>"No houses yet"</h3>
    <p>"A new house starts with the usual layers, which you can then change."</p>
    <div class="row">
      <button class="primary" on.click={house_editor.add_house()}>"Add a house"</button>
      <button on.click={add_samples()}>"Bring back the sample houses"</button>
    </div>
  </section>
}
