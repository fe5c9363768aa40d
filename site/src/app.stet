import router
import site
import ./about { About }
import ./foundry { Foundry }
import ./inspector { Inspector }
import ./layers { Layers }
import ./sifting { SieveControl }
import ./speaker { BrowserSpeaker, Speaker }
import ./stage { Stage }
import ./story { Story }
import ./timeline { Timeline }

const config = site.Config { base: "./", wasm: ["site/src/picture/easel"] }

with Speaker = BrowserSpeaker {}

// Using the page adds nothing to the browser's history.
claim never uses Nav except [router.replace]
claim never uses router.step

view Page() {
  <main class="dark" on.keydown.escape={inspector.let_go()}>
    <div class="wing left">
      <h1>"The Face " <i>"in the"</i> " Gong"</h1>
      <Story/>
      <SieveControl/>
      <Inspector/>
      <About/>
    </div>
    <Stage/>
    <Timeline/>
    <div class="wing right">
      <Layers/>
      <Foundry/>
    </div>
  </main>
}
