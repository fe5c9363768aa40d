// The canvas that the gong hangs in.
import browser
import ./forge
import ./picture/easel { Easel, Scene }
import ./picture/marks { Marks }
import ./sifting
import ./viewport

live scene = Scene {
  camera: viewport.lens.sharpened(viewport.density),
  struck: forge.struck,
  phases: forge.phases,
  mix: forge.mix,
  sieve: sifting.setting,
  heat: forge.heat,
}

live overlay = Marks { heat: forge.heat, flashes: marks.flashes(forge.blows, forge.now) }

pub view Stage() {
  <div class="stage">
    <canvas
      id="gong"
      key={forge.seed}
      role="img"
      aria-label="The gong"
      on.mount={await animate(element)}
    ></canvas>
  </div>
}

fn animate(canvas: HTMLCanvasElement) {
  pen = canvas.get_context("2d") else return
  measure(canvas)
  ResizeObserver(_ => measure(canvas)).observe(canvas)
  var gong = Easel(forge.seed, forge.blows)
  var painted: (Scene, Marks)? = none
  loop {
    if painted != (@scene, @overlay) {
      picture = gong.paint(@scene)
      show(pen, ImageData(Uint8ClampedArray(picture.pixels), @scene.camera.width))
      @overlay.draw(pen, viewport.lens, viewport.density)
      sifting.report(picture.count)
      painted = (@scene, @overlay)
    }

    _ = await Window.next_frame()
  }
}

fn measure(canvas: HTMLCanvasElement) {
  viewport.resize(F64(canvas.client_width), F64(canvas.client_height), window.device_pixel_ratio)
}

fn show(pen: CanvasRenderingContext2D, image: ImageData) {
  canvas = pen.canvas
  if (canvas.width, canvas.height) != (image.width, image.height) {
    canvas.width = image.width
    canvas.height = image.height
  }

  pen.put_image_data(image, 0, 0)
}
