// The hours for which a house's residents have agreed to be away.
import icons { Icon }
import ../calendar
import ../desk
import ../edits
import ../rules/hours { Span }
import ../rules/plan { House }

pub view Absences(house: House) {
  var from: Int = desk.fortnight.first_hour + 8
  var to: Int = desk.fortnight.first_hour + 24 + 18

  <div class="absences">
    <h3>"Residents have agreed to be away"</h3>
    <ul tabindex="-1">
      for span in house.away.sorted_by(it => it.from) key (span.from, span.to) {
        <Absence house={house.id} span={span}/>
      }
      if house.away.is_empty() {
        <li class="muted">"They haven't agreed to any hours yet."</li>
      }
    </ul>
    <form
      on.submit={
        span = Span { from: @from, to: @to }
        edits.make(plan => plan.add_absence(house.id, span))
      }
    >
      <HourField label="Leave" hour={edit @from}/>
      <HourField label="Return" hour={edit @to}/>
      <button disabled={@to <= @from}>"Add these hours"</button>
      if @to <= @from {
        <span class="danger" role="alert">"They have to leave before they return."</span>
      }
    </form>
  </div>
}

view Absence(house: Int, span: Span) {
  <li class="absence">
    {calendar.span(span)}
    <button
      class="ghost icon small"
      aria-label="Remove {calendar.span(span)}"
      on.click={edits.make(plan => plan.remove_absence(house, span))}
    >
      <Icon name={icons.x}/>
    </button>
  </li>
}

view HourField(label: Str, edit hour: Int) {
  live of_day: Int = @hour % 24
  live midnight: Int = @hour - @of_day

  <div class="hour-field">
    {label}
    <select aria-label="{label} on" value={@midnight} on.change={@hour = value + @of_day}>
      for day in desk.fortnight.days() { <option value={day}>{calendar.day(day)}</option> }
    </select>
    <select aria-label="{label} at" value={@of_day} on.change={@hour = @midnight + value}>
      for time in 0..24 {
        <option value={time}>{calendar.time_of_day(time)}</option>
      }
    </select>
  </div>
}
