import site
import ./about { About }
import ./address
import ./foundry { Foundry }
import ./inspector { Inspector }
import ./layers { Layers }
import ./sifting { SieveControl }
import ./speaker { BrowserSpeaker, Speaker }
import ./stage { Stage }
import ./story { Story }
import ./timeline { Timeline }

const config = site.Config { base: "./", wasm: ["site/src/picture/easel"] }

with Speaker = BrowserSpeaker {}

// Using the page adds nothing to the browser's history. It only reads the address and replaces it,
// and does each in one place.
claim never uses Nav except [address.query, Nav.replace]
claim never uses Nav except [address.query, address.write]

view Page() {
  <main class="dark" on.keydown.escape={inspector.let_go()}>
    <div class="wing left">
      <h1>"The Face " <i>"in the"</i> " Gong"</h1>
      <Story/>
      <SieveControl/>
      <Inspector/>
      <About/>
    </div>
    <Stage/>
    <Timeline/>
    <div class="wing right">
      <Layers/>
      <Foundry/>
    </div>
  </main>
}
