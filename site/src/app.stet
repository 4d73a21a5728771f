import icons { Icon }
import widgets/shortcuts { Command }
import widgets/toasts
import widgets/tooltips
import ./planner
import ./views/calendar { Calendar }
import ./views/disk { DiskChart }
import ./views/inspector { Inspector }
import ./views/jobs { Jobs }
import ./views/lanes { Legend }
import ./views/moment { PlayheadLine, Readout }
import ./views/review { Review }
import ./views/timeline { Ruler }
import ./views/toolbar { Toolbar }
import ./views/troubles { Troubles }

type Shortcut = undo | redo

const commands: List<Command<Shortcut>> = [
  Command { id: :undo, label: "Undo", keys: "mod+z" },
  Command { id: :redo, label: "Redo", keys: "mod+shift+z" },
]

view Page() {
  var keys = shortcuts.Listener()

  fn press(key: KeyEvent) {
    shortcut = @keys.press(key, commands) else return
    match shortcut {
      :undo => planner.undo()
      :redo => planner.redo()
    }
  }

  <div class="app dark" on.keydown={press(event)}>
    <header>
      <h1><Icon name={icons.waves}/>"Simulate Then Render"</h1>
      <span class="header-total badge primary">
        "{planner.night.ready()} of {planner.night.frames()} ready"
      </span>
      <Toolbar/>
    </header>
    if planner.is_save_unreadable {
      <p class="alert warning" role="alert">
        "Your saved plan couldn't be read, so this is an example."
      </p>
    }
    <main>
      <section class="panel board" aria-label="The night">
        <Inspector/>
        <div class="scroller">
          <div class="tracks">
            <div class="track"><span>"Machine"</span><Ruler farm={planner.plan.farm}/></div>
            <Calendar/>
            <div class="track"><span></span><Legend/></div>
            <DiskChart/>
            <PlayheadLine/>
          </div>
        </div>
        <Readout/>
      </section>
      <aside><Review/><Troubles/></aside>
      <Jobs/>
    </main>
    <toasts.ToastList/>
    <tooltips.Tooltips/>
  </div>
}
