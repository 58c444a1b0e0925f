// A mill's price grid that recuts sample stems after every edit.
import icons { Icon }
import widgets/dialog
import widgets/shortcuts { Command }
import widgets/tabs
import widgets/toasts
import widgets/tooltips
import ./desk
import ./guide { Guide }
import ./half_typed
import ./pricing { Pricing }
import ./screens { Screen }
import ./stand { Stand }
import ./summary { Summary }
import ./toolbar { Toolbar }
import ./yard { Yard }

// The browser may have the only copy of a job, and Undo doesn't outlast the page.
claim before desk.open(_) {
  desk.is_untouched() returned true or dialog.confirm returned true
}

type Step = back | forward

const commands: List<Command<Step>> = [
  Command { id: :back, label: "Undo", keys: "mod+z" },
  Command { id: :forward, label: "Redo", keys: "mod+shift+z" },
]

view Page() {
  var listener = shortcuts.Listener()

  fn press(key: KeyEvent) {
    // A field keeps the browser's own Undo for what's being typed in it.
    if key.in_text_field { return }
    step = @listener.press(key, commands) else return
    match step {
      :back => desk.step_back()
      :forward => desk.step_forward()
    }
  }

  <div class="app" on.keydown={press(event)}>
    <header class="bar">
      <h1><Icon name={icons.tree_pine}/>"Cutting Grid"</h1>
      <tabs.Tabs
        id="screens"
        aria-label="Screens"
        items={Screen.all}
        selected={screens.screen}
        on.select={screens.show(value)}
      >
        view label(screen) { {screen.label} }
      </tabs.Tabs>
      <Toolbar/>
    </header>
    <main key={half_typed.job_key}>
      if desk.is_unreadable {
        <p class="alert warning" role="alert">
          "The job that this browser saved can't be read, so this is the sample."
        </p>
      }
      <Summary/>
      <tabs.Panel id="screens" class="screen">
        match screens.screen {
          :prices => {
            <Pricing/>
            <Yard/>
          }
          :stems => <Stand/>
          :guide => <Guide/>
        }
      </tabs.Panel>
    </main>
    <dialog.ConfirmDialog/>
    <toasts.ToastList/>
    <tooltips.Tooltips/>
  </div>
}
