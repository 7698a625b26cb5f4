// The fast renderer.
import ./design { Face, Side, Time, Unit }
import ./formulas { Piece, grid_side, grid_size }
import ./frames { Frame }
import ./tiles { Paint, Tile }

// A face that's been made ready to draw.
pub type Dial { width: Side, height: Side, layers: List<Layer> }

// A hand's layer says which unit it turns with.
data Layer { paint: Paint, pieces: List<Piece>, unit: Unit? }

pub fn Dial.new(face: Face) -> Dial {
  layers = face.shapes.map(shape => {
    unit: Unit? = if shape.form is :hand(hand) { hand.unit } else { none }
    Layer { paint: Paint(shape), pieces: formulas.pieces(shape), unit }
  })

  Dial { width: face.width, height: face.height, layers }
}

pub simd fn Dial.frame(self, time: Time) -> Frame {
  var frame = Frame.black(@width, @height)
  for top in 0..@height by grid_side {
    for left in 0..@width by grid_side {
      (x, y) = (F64(left) + 0.5 - F64(@width) / 2.0, F64(top) + 0.5 - F64(@height) / 2.0)
      var tile = Tile.black()
      for layer in @layers {
        var distances = [F32.infinity(); grid_size]
        for piece in layer.pieces {
          heading = layer.unit.map(unit => formulas.hand_heading(unit, time)) else piece.heading
          Piece { ..piece, heading }.measure(x, y, F32(1.0), edit distances)
        }

        tile.paint(layer.paint, distances)
      }

      tile.store(left, top, edit frame)
    }
  }

  frame
}
