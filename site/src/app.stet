import widgets/dialog
import widgets/shortcuts { Command }
import widgets/toasts
import widgets/tooltips
import ./composer
import ./dispatcher { Dispatcher }
import ./keeper
import ./note_list { NoteList }
import ./player
import ./sharing
import ./speaker { Speaker, WebAudio }
import ./stage { Stage }
import ./timetable { Timetable }
import ./toolbar { Toolbar }
import ./transport { Transport }
import ./tuner { Tunings }

with Speaker = WebAudio {}

// Deleting an evening always asks first.
claim before keeper.delete(_) { dialog.confirm returned true }

type Shortcut = play | undo | redo

const commands: List<Command<Shortcut>> = [
  Command { id: :play, label: "Play or pause", keys: "space" },
  Command { id: :undo, label: "Undo", keys: "mod+z" },
  Command { id: :redo, label: "Redo", keys: "mod+shift+z" },
]

view Page() {
  var listener = shortcuts.Listener()

  fn press(key: KeyEvent) {
    // Space belongs to whichever control has the focus.
    if key.key == " " and is_in_control() { return }
    shortcut = @listener.press(key, commands) else return
    if not key.repeat { perform(shortcut) }
  }

  <main class="dark" on.keydown={press(event)}>
    <header>
      <hgroup>
        <h1>"Evening Elevator Arpeggios"</h1>
        <p>
          "Plan the residents’ evening. Elevators chime where they stop, and lit windows hold the chord."
        </p>
      </hgroup>
      <Toolbar/>
    </header>
    <Transport/>
    <Stage/>
    <div class="desk">
      <div class="settings"><Dispatcher/><Tunings/></div>
      <Timetable/>
    </div>
    <NoteList/>
    <sharing.Offer/>
    <dialog.ConfirmDialog/>
    <tooltips.Tooltips/>
    <toasts.ToastList/>
  </main>
}

// A panel can have the focus too, as the timetable does after a drag.
fn is_in_control() -> Bool {
  not Window.find(":is(button, input, select, [role=menu]):focus", "id").is_empty()
}

fn perform(shortcut: Shortcut) {
  match shortcut {
    :play => player.toggle()
    :undo => composer.step_back()
    :redo => composer.step_forward()
  }
}
