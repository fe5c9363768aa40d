// The canvas that the gong hangs in.
import browser
import extra/gestures
import extra/zoomable/buttons { Buttons }
import ./clock
import ./gong
import ./hammering
import ./inspector
import ./picture/easel { Easel, Scene }
import ./picture/glowing { flashes }
import ./picture/marks { Marks }
import ./sifting
import ./striking
import ./viewport

live scene = Scene {
  camera: viewport.lens.sharpened(viewport.density),
  struck: clock.struck,
  phases: clock.phases,
  mix: gong.mix,
  sieve: sifting.setting,
  heat: clock.heat,
}

live overlay = Marks {
  heat: clock.heat,
  flashes: flashes(hammering.blows, clock.now),
  spotlight: inspector.spotlight,
  chalk: striking.chalk,
}

live enter_does = if striking.is_on { "strikes it" } else { "picks a fleck" }

fn touch(x: F64, y: F64) {
  if striking.is_on { striking.strike(x, y) } else { inspector.pick(@scene, x, y) }
}

pub view Stage() {
  var pointers = gestures.Pointers.new()

  <div class="stage">
    <canvas
      id="gong"
      key={gong.seed}
      class.zoomed={viewport.scale > 1.0}
      class.armed={striking.is_on}
      role="img"
      aria-label="The gong. Plus and minus zoom, the arrows move, and Enter {@enter_does}."
      tabindex="0"
      on.mount={await animate(element)}
      on.pointerdown={if event.button == 0 { @pointers.press(event) }}
      on.pointermove={if @pointers.move(event) is some(motion) { viewport.follow(motion) }}
      on.pointerup={if @pointers.lift(event) { touch(event.x, event.y) }}
      on.pointercancel={@pointers.cancel(event)}
      on.wheel.prevent={viewport.follow(gestures.wheel(event, always_zooms: true))}
      on.keydown.enter={touch(F64(viewport.lens.width) / 2.0, F64(viewport.lens.height) / 2.0)}
      on.keydown={
        motion =
          gestures.key(event, F64(viewport.lens.width), F64(viewport.lens.height)) else return
        event.prevent_default()
        viewport.follow(motion)
      }
    ></canvas>
    <Buttons
      can_zoom_in={viewport.scale < viewport.closest}
      can_zoom_out={viewport.scale > 1.0}
      on.zoom={viewport.zoom_by(value)}
    />
  </div>
}

fn animate(canvas: HTMLCanvasElement) {
  pen = canvas.get_context("2d") else return
  measure(canvas)
  ResizeObserver(_ => measure(canvas)).observe(canvas)
  var blows = hammering.blows
  var easel = Easel(gong.seed, blows)
  var painted: (Scene, Marks)? = none
  loop {
    if blows != hammering.blows {
      blows = hammering.blows
      easel.set_blows(blows)
      painted = none
    }

    if painted != (@scene, @overlay) {
      picture = easel.paint(@scene)
      show(pen, ImageData(Uint8ClampedArray(picture.pixels), @scene.camera.width))
      @overlay.draw(pen, viewport.lens, viewport.density)
      sifting.report(picture.count)
      painted = (@scene, @overlay)
    }

    _ = await Window.next_frame()
  }
}

fn measure(canvas: HTMLCanvasElement) {
  viewport.resize(F64(canvas.client_width), F64(canvas.client_height), window.device_pixel_ratio)
}

fn show(pen: CanvasRenderingContext2D, image: ImageData) {
  canvas = pen.canvas
  if (canvas.width, canvas.height) != (image.width, image.height) {
    canvas.width = image.width
    canvas.height = image.height
  }

  pen.put_image_data(image, 0, 0)
}
