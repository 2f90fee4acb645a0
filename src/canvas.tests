const black = rgb(0)

// How many pixels' worth of black there is.
fn Canvas.inked(self) -> F64 { F64(@pixels.sum(byte => 255 - Int(byte))) / (255 * 3) }

test "a PPM has its header, and then the rows from the top" {
  var canvas = Canvas.new(2, 2, 1)
  canvas.rectangle((1, 0), (1, 1), rgb(0x010203))
  expect canvas.ppm() == concat(["P6\n2 2\n255\n", [255, 255, 255, 1, 2, 3], [255; 6]])
}

test "a triangle inks just its area" (corners: [(u8, u8); 3]) {
  points = corners[..].map(((x, y)) => (F64(x) / 8, F64(y) / 8))
  [a, b, c] = points else panic("a triangle has three corners")
  area = ((b.0 - a.0) * (c.1 - a.1) - (b.1 - a.1) * (c.0 - a.0)).abs() / 2
  var canvas = Canvas.new(32, 32, 1)
  canvas.fill(points, black)
  expect canvas.inked().is_near(area, 0.3)
}

test "a shape that runs off the canvas is cut off, and not squashed" (corners: [(i8, i8); 3]) {
  points = corners[..].map(((x, y)) => (F64(x) / 4, F64(y) / 4))
  var small = Canvas.new(8, 8, 1), large = Canvas.new(80, 80, 1)
  small.fill(points, black)
  large.place(Placement { at: (36, 36) }, (edit pen) => pen.fill(points, black))
  for x in 0..8 {
    for y in 0..8 {
      expect (Int(small.pixels[3 * (8 * y + x)]) - large.pixels[3 * (80 * (y + 36) + x + 36)]).abs()
        <= 1
    }
  }
}

test "a mirrored drawing is flipped, and a clipped one stays in its box" {
  var canvas = Canvas.new(10, 10, 1)
  canvas.place(Placement { at: (5, 0), is_mirrored: true }, (edit pen) => {
    pen.rectangle((1, 0), (1, 1), black)
  })

  expect canvas.color_at((3.5, 0.5)) == black and canvas.inked() == 1
  canvas.clipped((0, 5), (1.5, 6.5), (edit pen) => pen.oval((5, 5), (50, 50), black))
  expect canvas.inked() == 5
}

test "a point is located where it's drawn" (turn: i8, is_mirrored: Bool) {
  placement = Placement { at: (30, 34), scale: 2, is_mirrored, turn: F64(turn) / 10 }
  var canvas = Canvas.new(64, 64, 1)
  canvas.place(placement, (edit pen) => pen.oval((9, -5), (1, 1), black))
  expect canvas.color_at(placement.locate((9, -5))) == black
}

test "a shape that's several bands tall has no seams" {
  var canvas = Canvas.new(20, 200, 1)
  canvas.fill([(2, 3.5), (18, 3.5), (10, 196.5)], black)
  expect canvas.inked().is_near(16 * 193 / 2, 0.5)
  for row in 4..170 { expect canvas.color_at((10.5, F64(row))) == black }
}

test "a drawing stays out of a circle that's spared, even one that runs off the canvas" (
  x: i8,
  y: i8,
) {
  center = (F64(x) / 4, F64(y) / 4)
  var canvas = Canvas.new(40, 40, 2)
  canvas.sparing(Circle { center, radius: 6 }, (edit pen) => pen.rectangle((0, 0), (20, 20), black))
  for column in 0..40 {
    for row in 0..40 {
      point = (F64(column) / 2 + 0.25, F64(row) / 2 + 0.25)
      if distance(point, center) < 6.2 { expect canvas.color_at(point) == rgb(0xffffff) }
      if distance(point, center) > 6.4 { expect canvas.color_at(point) == black }
    }
  }
}
