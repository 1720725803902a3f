import icons { Icon }
import uploads
import ./calendar
import ./commands
import ./copies
import ./desk
import ./dialogs/waiting_times { WaitingTimes }
import ./dialogs/job_list { JobList }
import ./dialogs/help { Help }
import ./dialogs/put_off { PutOff }
import ./store

type Popup = put_off | waits | jobs | help

pub view Toolbar() {
  var open: Popup? = none

  <header>
    <h1><Icon name={icons.layers}/>"Before It Gets Covered"</h1>
    <Weeks/>
    <div class="tools">
      <button class="ghost" aria-label="Put work off" on.click={@open = :put_off}>
        <Icon name={icons.calendar_clock}/><span class="wide-only">"Put work off"</span>
      </button>
      <button class="ghost" aria-label="Job list" on.click={@open = :jobs}>
        <Icon name={icons.list}/><span class="wide-only">"Job list"</span>
      </button>
      <button class="ghost" aria-label="Waiting times" on.click={@open = :waits}>
        <Icon name={icons.hourglass}/><span class="wide-only">"Waiting times"</span>
      </button>
      <button class="ghost" aria-label="Save a copy" on.click={copies.save()}>
        <Icon name={icons.download}/><span class="wide-only">"Save a copy"</span>
      </button>
      <uploads.FileButton
        class="ghost"
        aria-label="Open a copy"
        accept=".json"
        multiple={false}
        on.files={for file in value { copies.open(file) }}
      >
        <Icon name={icons.folder_open}/><span class="wide-only">"Open a copy"</span>
      </uploads.FileButton>
      <button
        class="ghost icon"
        aria-label="Undo"
        data-tip="Undo"
        disabled={not store.can_undo}
        on.click={commands.run(:undo)}
      >
        <Icon name={icons.undo_2}/>
      </button>
      <button
        class="ghost icon"
        aria-label="Redo"
        data-tip="Redo"
        disabled={not store.can_redo}
        on.click={commands.run(:redo)}
      >
        <Icon name={icons.redo_2}/>
      </button>
      <button class="ghost icon" aria-label="Help" data-tip="How it works" on.click={@open = :help}>
        <Icon name={icons.info}/>
      </button>
    </div>
  </header>
  if @open == :help { <Help on.close={@open = none}/> }
  if @open == :jobs { <JobList on.close={@open = none}/> }
  if @open == :put_off { <PutOff on.close={@open = none}/> }
  if @open == :waits { <WaitingTimes on.close={@open = none}/> }
}

view Weeks() {
  <div class="weeks">
    <button
      class="ghost icon"
      aria-label="A week earlier"
      on.click={store.show_week(desk.shown.first_week - 1)}
    >
      <Icon name={icons.chevron_left}/>
    </button>
    "{calendar.date(desk.fortnight.first_hour)} to {calendar.date(desk.fortnight.last_hour())}"
    <button
      class="ghost icon"
      aria-label="A week later"
      on.click={store.show_week(desk.shown.first_week + 1)}
    >
      <Icon name={icons.chevron_right}/>
    </button>
  </div>
}
