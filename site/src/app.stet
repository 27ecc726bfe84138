import site
import ./stage { Stage }

const config = site.Config { base: "./", wasm: ["site/src/cushion"] }

view Page() {
  <main>
    <header>
      <h1>"Flip Sequins"</h1>
    </header>
    <Stage/>
  </main>
}
