import site
import widgets/toasts
import widgets/tooltips
import ./panel
import ./stage { Stage }

const config = site.Config { base: "./", wasm: ["site/src/cushion"] }

view Page() {
  <div class="room">
    <main>
      <header>
        <h1>"A Cushion of " <em>"Flip Sequins"</em></h1>
        <p>
          "Stroke up to flip them over, and down to smooth them back. There's something written underneath."
        </p>
      </header>
      <Stage/>
      <div class="panel">
        <panel.Tools/>
        <panel.Sweeps/>
        <panel.Counts/>
        <panel.MessageForm/>
        <panel.Colorways/>
        <panel.CopyLink/>
      </div>
    </main>
    <toasts.ToastList/>
    <tooltips.Tooltips/>
  </div>
}
