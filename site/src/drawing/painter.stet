// Puts marks on a canvas.
import browser
import ./lettering { advance_of, glyph, glyph_height, width_of }
import ./marks { Fill, Label, Mark, Pen, Shape, paper_height, paper_width }

const paper = "#12408a"

// Wipes the canvas, and fits the whole paper to its width.
pub fn paint(canvas: HTMLCanvasElement, marks: [Mark]) {
  context = canvas.get_context("2d") else return
  scale = F64(canvas.width) / paper_width
  context.reset_transform()
  context.scale(scale, scale)
  context.fill_style = paper
  context.fill_rect(0, 0, paper_width, paper_height + 1.0 / scale)
  context.line_cap = :round
  context.line_join = :round
  for mark in marks {
    context.save()
    match mark {
      :shape(shape) => paint_shape(context, shape)
      :label(label) => paint_label(context, label)
    }

    context.restore()
  }
}

table color_of(fill: Fill) -> Str {
  :open  => "transparent"
  :paper => paper
  :wash  => "rgb(255 255 255 / 0.17)"
  :ink   => "white"
}

fn pick_up(context: CanvasRenderingContext2D, pen: Pen) {
  context.stroke_style = "rgb(255 255 255 / {pen.opacity})"
  context.line_width = pen.width
  if pen.gap > 0.0 { context.set_line_dash([pen.dash, pen.gap]) }
}

fn paint_shape(context: CanvasRenderingContext2D, shape: Shape) {
  path = Path2D(shape.outline)
  context.translate(shape.at.x, shape.at.y)
  context.rotate(shape.angle)
  if shape.is_mirrored { context.scale(-1, 1) }
  if shape.fill != :open {
    context.fill_style = color_of(shape.fill)
    context.fill(path)
  }

  pick_up(context, shape.pen else return)
  context.stroke(path)
}

fn paint_label(context: CanvasRenderingContext2D, label: Label) {
  width = width_of(label.text, label.size)
  context.translate(label.at.x - width * label.align.share, label.at.y - label.size / 2.0)
  if label.has_backing {
    context.fill_style = paper
    context.fill_rect(-5, -4, width + 10.0, label.size + 8.0)
  }

  pick_up(context, label.pen)
  context.scale(label.size / glyph_height, label.size / glyph_height)
  for letter in label.text.chars {
    context.stroke(Path2D(glyph(letter).1))
    context.translate(advance_of(letter), 0)
  }
}
