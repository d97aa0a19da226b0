import icons { Icon }
import router
import widgets/dialog
import widgets/shortcuts
import widgets/toasts
import widgets/tooltips
import ../state

type Command = undo | redo

pub view Layout(children: view()) {
  var listener = shortcuts.Listener()
  live commands = [
    shortcuts.Command { id: Command.undo, label: "Undo", keys: "mod+z" },
    shortcuts.Command { id: Command.redo, label: "Redo", keys: "mod+shift+z" },
  ]

  <div
    class="shell side"
    on.keydown={match @listener.press(event, @commands) else return {
      :undo => state.step_back()
      :redo => state.step_forward()
    }}
  >
    <header>
      <a class="brand" href="/"><Icon name={icons.armchair}/>"Seat Log"</a>
      <nav>
        <a href="/" aria-current={current("")}><Icon name={icons.chart_line}/>"Overview"</a>
        <a href="/week" aria-current={current("week")}>
          <Icon name={icons.calendar_check}/>"Tick days"
        </a>
        <a href="/purchases" aria-current={current("purchases")}>
          <Icon name={icons.receipt}/>"Purchases"
        </a>
        <a href="/renewals" aria-current={current("renewals")}>
          <Icon name={icons.alarm_clock}/>"Renewals"
        </a>
      </nav>
      <UndoButtons/>
    </header>
    <main class="flow">children()</main>
    <toasts.ToastList/>
    <tooltips.Tooltips/>
    <dialog.ConfirmDialog/>
  </div>
}

view UndoButtons() {
  <div class="row">
    <button class="ghost small" disabled={not state.can_undo} on.click={state.step_back()}>
      <Icon name={icons.undo_2}/>"Undo"
    </button>
    <button class="ghost small" disabled={not state.can_redo} on.click={state.step_forward()}>
      <Icon name={icons.redo_2}/>"Redo"
    </button>
  </div>
}

fn current(screen: Str) -> Literal? {
  if (router.segments().first() else "") == screen { "page" } else { none }
}
