import browser
import ./drawing/dogs { draw_dog }
import ./drawing/pen { fresh }
import ./rules/dog { Dog }
import ./vector { xy }

pub view Portrait(dog: Dog) {
  <canvas class="portrait" aria-hidden="true" on.mount={show_portrait(element, dog)}></canvas>
}

// A portrait is drawn 120 units wide, with the dog's feet 78 down.
fn show_portrait(canvas: HTMLCanvasElement, dog: Dog) {
  ResizeObserver(_ => {
    scale = F64(max(1, canvas.client_width)) / 120.0
    pen = fresh(canvas, xy(60.0, 78.0) * scale, scale) else return
    pen.ink(1.0, width: 1.9)
    draw_dog(pen, dog)
  }).observe(canvas)
}
