// Paints the cutting mat that the panels are laid out on.
import browser
import colors
import palette
import ../rules/envelope { Envelope }
import ../rules/grid { row_letter }
import ../rules/shape { Point }
import ../rules/tissue { Tissue }
import ./pen { Pen }
import ./pose { Figure }

const square = 24
const mat_color = "#24534b"

// Whether each tissue is about as dark as the mat is.
pub const is_lost_on_mat: List<Bool> = Tissue.all.map(tissue => {
  palette.contrast(tissue.color(), colors.parse(mat_color) else panic("the mat has no color")) < 2.0
})

pub fn paint_mat(pen: Pen, size: Point) {
  pen.fill_style = mat_color
  pen.fill_rect(0, 0, size.x, size.y)
  for at in square..max(size.x, size.y).to_int_clamped(0, 10_000) by square {
    pen.fill_style = if at % (5 * square) == 0 { "#3a6a60" } else { "#2b5b52" }
    pen.fill_rect(at, 0, 1, size.y)
    pen.fill_rect(0, at, size.x, 1)
  }
}

// Letters the rows and numbers the segments, leaving out any that would crowd the one before.
pub fn paint_labels(pen: Pen, figure: Figure, envelope: Envelope) {
  half_width = envelope.radius() * envelope.half_angle().sin() * figure.scale
  pen.fill_style = "#dcebe3"
  pen.font = "10px system-ui, sans-serif"
  pen.text_align = :center
  pen.text_baseline = :middle

  var last_x = -F64.infinity(), last_y = -F64.infinity()
  for face in figure.faces {
    middle = face.middle()
    if face.panel.segment == 0 and middle.y - last_y > 10.0 {
      pen.fill_text(row_letter(face.panel.row), middle.x - half_width - 10.0, middle.y)
      last_y = middle.y
    }

    if face.panel.row == 0 and middle.x - last_x > 16.0 {
      pen.fill_text("{face.panel.segment + 1}", middle.x, face.rungs[0].left.y + 14.0)
      last_x = middle.x
    }
  }
}
