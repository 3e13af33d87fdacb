// A line of the drawing's own lettering, for use outside the canvas.
import ../drawing/lettering { glyph, glyph_height, width_of }

pub view Stencil(text: Str) {
  capitals = text.upper_ascii()

  <svg
    class="stencil"
    viewBox="-1 -1 {width_of(capitals, glyph_height) + 2.0} 14"
    role="img"
    aria-label={text}
  >
    for index in 0..capitals.size {
      (width, outline) = glyph(Char(capitals[index]))
      <path
        d={outline}
        transform="translate({width_of(capitals[..index + 1], glyph_height) - width} 0)"
      />
    }
  </svg>
}
