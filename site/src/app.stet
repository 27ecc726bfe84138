import site
import widgets/toasts
import widgets/tooltips
import ./panel
import ./rustle
import ./stage { Stage }

const config = site.Config { base: "./", wasm: ["site/src/cushion"] }

view Page() {
  <div
    class="room"
    on.pointerdown={if not event.touch { rustle.wake() }}
    on.pointerup={rustle.wake()}
    on.keydown={rustle.wake()}
  >
    <main>
      <header>
        <h1>"A Cushion of " <em>"Flip Sequins"</em></h1>
        <p>
          "Stroke up to flip them over, and down to smooth them back. There's something written underneath."
        </p>
      </header>
      <Stage/>
      <div class="panel">
        <panel.Tools/>
        <panel.Sweeps/>
        <panel.Counts/>
        <panel.MessageForm/>
        <panel.Colorways/>
        <div class="extras"><panel.CopyLink/><panel.SoundSwitch/></div>
      </div>
    </main>
    <toasts.ToastList/>
    <tooltips.Tooltips/>
  </div>
}
