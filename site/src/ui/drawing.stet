// A study, in ink and a light wash of color.
import ../park/color { white }
import ../picture/study { Study, paper }
import ../play/words

pub fn caption(drawn: Study) -> Text {
  "{drawn.sketch.form.pieces.with_noun("piece", "pieces")}, {words.meters(drawn.bounds.across.length())} wide"
}

pub view Drawing(drawn: Study) {
  <svg
    class="drawing"
    viewBox="0 0 {paper.width} {paper.height}"
    role="img"
    aria-label={caption(drawn)}
  >
    for index, shape in drawn.shapes key index {
      wash = shape.paint.color().mixed(white, 0.3)
      <polygon
        points={shape.outline.map(pixel => "{pixel.x.to_fixed(1)},{pixel.y.to_fixed(1)}").join(" ")}
        fill="rgb({wash.red} {wash.green} {wash.blue})"
      />
    }
  </svg>
}
