import icons { Icon }
import widgets/dialog
import widgets/shortcuts
import widgets/toasts
import widgets/tooltips
import ./printing
import ./sharing
import ./studio
import ./views/drawer { Drawer }
import ./views/showroom { Showroom }
import ./views/stage

// The page prints a message that's too wide, or that has lost a character, only if the person has
// been asked, and has agreed.
claim before Window.print() {
  printing.has_faulty_message returned false or dialog.confirm returned true
}

// It turns to the pattern first.
claim before Window.print() { stage.show(:pattern) returned _ }

type Command = undo | redo | print

const commands = [
  shortcuts.Command { id: Command.undo, label: "Undo", keys: "mod+z" },
  shortcuts.Command { id: Command.redo, label: "Redo", keys: "mod+shift+z" },
  shortcuts.Command { id: Command.print, label: "Print", keys: "mod+p" },
]

fn run(command: Command) {
  match command {
    :undo => studio.step_back()
    :redo => studio.step_forward()
    :print => printing.print_pattern()
  }
}

view Page() {
  var keys = shortcuts.Listener()

  <div
    class="room"
    on.mount={printing.show_pattern_when_printed()}
    on.keydown={if @keys.press(event, commands) is some(command) { run(command) }}
  >
    <Masthead/>
    <main class="workbench">
      <Showroom/>
      <Drawer/>
    </main>
    <dialog.ConfirmDialog/>
    <toasts.ToastList/>
    <tooltips.Tooltips/>
  </div>
}

view Masthead() {
  <header class="masthead">
    <hgroup>
      <h1>"The Balloon Sewing Room"</h1>
      <Summary/>
    </hgroup>
    <div class="row">
      <button
        class="ghost icon"
        aria-label="Undo"
        data-tip="Undo"
        disabled={not studio.can_undo}
        on.click={run(:undo)}
      >
        <Icon name={icons.undo_2}/>
      </button>
      <button
        class="ghost icon"
        aria-label="Redo"
        data-tip="Redo"
        disabled={not studio.can_redo}
        on.click={run(:redo)}
      >
        <Icon name={icons.redo_2}/>
      </button>
      <button class="ghost" on.click={sharing.copy_link()}>
        <Icon name={icons.link}/>"Copy link"
      </button>
      <button class="primary" on.click={run(:print)}><Icon name={icons.printer}/>"Print"</button>
    </div>
  </header>
}

view Summary() {
  live width_cm = studio.balloon.envelope.width_cm()

  <p id="summary">
    "A tissue model of {studio.balloon.panel_count().with_commas()} panels, "
    "{studio.design.height_cm} cm tall and {@width_cm.to_fixed(0)} cm wide"
  </p>
}
