import icons { Icon }
import ./commands
import ./dialogs/waiting_times { WaitingTimes }
import ./store

type Popup = waits

pub view Toolbar() {
  var open: Popup? = none

  <header>
    <h1><Icon name={icons.layers}/>"Before It Gets Covered"</h1>
    <div class="tools">
      <button class="ghost" on.click={@open = :waits}>
        <Icon name={icons.hourglass}/>"Waiting times"
      </button>
      <button
        class="ghost icon"
        aria-label="Undo"
        data-tip="Undo"
        disabled={not store.can_undo}
        on.click={commands.run(:undo)}
      >
        <Icon name={icons.undo_2}/>
      </button>
      <button
        class="ghost icon"
        aria-label="Redo"
        data-tip="Redo"
        disabled={not store.can_redo}
        on.click={commands.run(:redo)}
      >
        <Icon name={icons.redo_2}/>
      </button>
    </div>
  </header>
  if @open == :waits { <WaitingTimes on.close={@open = none}/> }
}
