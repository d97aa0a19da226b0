import icons { Icon }
import router
import widgets/dialog
import widgets/shortcuts
import widgets/toasts
import widgets/tooltips
import ../state
import ./cancel_dialog { CancelDialog }
import ./program_form { NewLogDialog }

type Command = undo | redo

pub view Layout(children: view()) {
  var listener = shortcuts.Listener()
  live commands = [
    shortcuts.Command { id: Command.undo, label: "Undo", keys: "mod+z" },
    shortcuts.Command { id: Command.redo, label: "Redo", keys: "mod+shift+z" },
  ]

  <div
    class="shell side"
    on.keydown={match @listener.press(event, @commands) else return {
      :undo => state.step_back()
      :redo => state.step_forward()
    }}
  >
    <header>
      <a class="brand" href="/"><Icon name={icons.armchair}/>"Seat Log"</a>
      <nav>
        <a href="/" aria-current={current("")}><Icon name={icons.chart_line}/>"Overview"</a>
        <a href="/week" aria-current={current("week")}>
          <Icon name={icons.calendar_check}/>"Tick days"
        </a>
        <a href="/purchases" aria-current={current("purchases")}>
          <Icon name={icons.receipt}/>"Purchases"
        </a>
        <a href="/renewals" aria-current={current("renewals")}>
          <Icon name={icons.alarm_clock}/>"Renewals"
        </a>
        <a href="/settings" aria-current={current("settings")}><Icon name={icons.tag}/>"Prices"</a>
      </nav>
      <UndoButtons/>
    </header>
    <main class="flow">
      <SampleNotice/>
      children()
    </main>
    <toasts.ToastList/>
    <tooltips.Tooltips/>
    <dialog.ConfirmDialog/>
    <CancelDialog/>
  </div>
}

view SampleNotice() {
  var is_starting = false

  if state.is_unreadable {
    <p class="alert danger">
      "The saved log couldn't be read, so this is the sample. Under Prices, you can restore a "
      "backup, and save the damaged text as a file."
    </p>
  } else if state.log.is_sample {
    <aside class="sample">
      <span>"This is a made-up studio. Look around, and change whatever you like."</span>
      <button class="primary small" on.click={@is_starting = true}>"Start my own log"</button>
    </aside>
  }
  if @is_starting { <NewLogDialog on.close={@is_starting = false}/> }
}

view UndoButtons() {
  <div class="row">
    <button class="ghost small" disabled={not state.can_undo} on.click={state.step_back()}>
      <Icon name={icons.undo_2}/>"Undo"
    </button>
    <button class="ghost small" disabled={not state.can_redo} on.click={state.step_forward()}>
      <Icon name={icons.redo_2}/>"Redo"
    </button>
  </div>
}

fn current(screen: Str) -> Literal? {
  if (router.segments().first() else "") == screen { "page" } else { none }
}
