// A canvas that shows a drawing, and is painted again only when that or its own size changes.
import browser
import ./marks { Mark, paper_height, paper_width }
import ./painter { paint }

pub view Blueprint(marks: List<Mark>, ...canvas) {
  var canvas: HTMLCanvasElement? = none
  var pixels_wide = paper_width

  fn attach(element: HTMLCanvasElement) {
    @canvas = element
    ResizeObserver(_ => @pixels_wide = F64(element.client_width) * window.device_pixel_ratio)
      .observe(element)
  }

  task repaint {
    restart on marks, @pixels_wide

    // A new size wipes the canvas, so that has to come first.
    await next_draw()
    paint(@canvas else return, marks)
  }

  <canvas
    width={@pixels_wide.to_int_clamped(1, 4096)}
    height={(@pixels_wide.clamp(1.0, 4096.0) * paper_height / paper_width).to_int_clamped(1, 4096)}
    on.mount={attach(element)}
    ...
  ></canvas>
}
