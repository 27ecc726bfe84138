import site
import widgets/shortcuts
import widgets/toasts
import widgets/tooltips
import ./panel
import ./play
import ./rustle
import ./sharing
import ./stage { Stage }
import ./workshop

with sharing.Copier = sharing.BrowserCopier {}

const config = site.Config { base: "./", wasm: ["site/src/cushion"] }

type Shortcut = undo | redo

const commands = [
  shortcuts.Command { id: Shortcut.undo, label: "Undo", keys: "mod+z" },
  shortcuts.Command { id: Shortcut.redo, label: "Redo", keys: "mod+shift+z" },
]

view Page() {
  // This leaves a text field its own Undo and Redo.
  var listener = shortcuts.Listener()

  <div
    class="room"
    on.pointerdown={if not event.touch { rustle.wake() }}
    on.pointerup={rustle.wake()}
    on.keydown={
      rustle.wake()
      shortcut = @listener.press(event, commands) else return
      match shortcut {
        :undo => play.undo()
        :redo => play.redo()
      }
    }
  >
    <main>
      <header>
        <h1>"A Cushion of " <em>"Flip Sequins"</em></h1>
        <p>
          "Stroke up to flip them over, and down to smooth them back. "
          if workshop.chosen.message_kind().has_writing {
            "There's something written underneath."
          } else {
            "The backs are plain, ready for drawing."
          }
        </p>
      </header>
      <Stage/>
      <div class="panel">
        <panel.Tools/>
        <panel.Steps/>
        <panel.Waves/>
        <panel.Counts/>
        <panel.MessageForm/>
        <div><panel.Colorways/><panel.SwapSwitch/></div>
        <div class="extras"><panel.CopyLink/><panel.SoundSwitch/><panel.CopyDrawing/></div>
      </div>
    </main>
    <panel.UncopiedLink/>
    <toasts.ToastList/>
    <tooltips.Tooltips/>
  </div>
}
