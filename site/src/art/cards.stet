// A shopping card, which looks like a paper bag from the back.
import browser
import ../rules/bags { Bag }
import ./goods
import ./pen { Pen, at, box, cream, disc, ink, label, line, shape }
import ./scene { Card }

pub fn draw(pen: Pen, card: Card) {
  at(pen, card.x, card.y, () => {
    pen.rotate(card.tilt)

    // A card that's being turned over is narrowest halfway.
    pen.scale(max((2.0 * card.face_up - 1.0).abs(), 0.04), 1)
    box(pen, "#00000038", -35.0, -44.0, 74.0, 96.0, 10.0)
    match card.bag {
      some(bag) if card.face_up > 0.5 => draw_face(pen, bag)
      else => draw_back(pen, card.bag)
    }
  })
}

fn draw_face(pen: Pen, bag: Bag) {
  box(pen, if bag == :durian { "#f7c531" } else { "#ffffff" }, -37.0, -48.0, 74.0, 96.0, 9.0)
  box(pen, cream, -33.0, -44.0, 66.0, 88.0, 6.0)
  at(pen, 0.0, -10.0, () => goods.draw(pen, bag))
  label(pen, ink, 19.0, "${bag.worth}", 0.0, 33.0)
}

fn draw_back(pen: Pen, remembered: Bag?) {
  box(pen, "#ffffff", -37.0, -48.0, 74.0, 96.0, 9.0)
  box(pen, "#2f4f9e", -33.0, -44.0, 66.0, 88.0, 6.0)
  line(pen, "#e3b877", 4.0, "M-11 -16 q0 -18 11 -18 q11 0 11 18")
  shape(pen, "#e3b877", "M-22 -18 h44 l4 52 h-52 z")
  if remembered is some(bag) {
    disc(pen, cream, 0.0, 9.0, 21.0)
    at(pen, 0.0, 9.0, () => {
      pen.scale(0.58, 0.58)
      goods.draw(pen, bag)
    })
  } else {
    label(pen, "#8a5a26", 32.0, "?", 0.0, 10.0)
  }
}
