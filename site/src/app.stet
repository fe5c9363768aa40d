import site
import ./sifting { SieveControl }
import ./stage { Stage }
import ./timeline { Timeline }

const config = site.Config { base: "./", wasm: ["site/src/picture/easel"] }

view Page() {
  <main class="dark">
    <div class="wing left">
      <h1>"The Face " <i>"in the"</i> " Gong"</h1>
      <SieveControl/>
    </div>
    <Stage/>
    <Timeline/>
  </main>
}
