// The list of overtones, from which one can be peeled off the face.
import browser
import ./bronze/overtone { Overtone }
import ./bronze/tremble { Mix }
import ./bronze/tuning { tones }
import ./clock
import ./gong
import ./hammering
import ./picture/thumbnail { Thumbnails, side }
import ./sifting
import ./wording { beat_in_words, hertz }

live thumbnails = Thumbnails(gong.pairs)

fn listen_to(mix: Mix) {
  gong.set_mix(mix)

  // A plain disc has no layers to show.
  if sifting.setting == 0 { sifting.sift() }
}

pub view Layers() {
  <section class="layers">
    <h2>"Overtones"</h2>
    <ul>
      for overtone in Overtone.all { <li><Layer overtone={overtone}/></li> }
    </ul>
    <div class="choice">
      if gong.mix.chosen() is some(chosen) {
        <div class="segmented" role="group" aria-label="What to show">
          <MixButton mix={:only(chosen)} label="Alone"/>
          <MixButton mix={:without(chosen)} label="The rest"/>
          <MixButton mix={:all} label="All"/>
        </div>
      } else {
        <p class="hint">"Each is a pair of tones. Choose one to peel its layer off the face."</p>
      }
    </div>
  </section>
}

view MixButton(mix: Mix, label: Str) {
  <button class="small" aria-pressed={gong.mix == mix} on.click={listen_to(mix)}>{label}</button>
}

view Layer(overtone: Overtone) {
  live is_chosen = gong.mix.chosen() == overtone
  live pair = tones(hammering.blows, clock.struck, overtone)

  <button
    class="plain layer"
    class.damped={not gong.mix.has(overtone)}
    aria-pressed={@is_chosen}
    on.click={listen_to(if @is_chosen { :all } else { :only(overtone) })}
  >
    <canvas
      width={side}
      height={side}
      key={gong.seed}
      aria-hidden="true"
      on.mount={await animate(element, overtone)}
    ></canvas>
    <b>{overtone.label}</b>
    <span class="beat">{beat_in_words(@pair.1 - @pair.0)}</span>
    <small>"{hertz(@pair.0)} and {hertz(@pair.1)} Hz"</small>
  </button>
}

fn animate(canvas: HTMLCanvasElement, overtone: Overtone) {
  pen = canvas.get_context("2d") else return
  loop {
    painted = (clock.phases[Int(overtone)], sifting.setting)
    pixels = @thumbnails.paint(overtone, clock.phases, sifting.setting)
    pen.put_image_data(ImageData(Uint8ClampedArray(pixels), side), 0, 0)
    await until (clock.phases[Int(overtone)], sifting.setting) != painted
  }
}
