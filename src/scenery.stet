// The hall itself, seen from high above the door: the parts of the picture that never change.
import math { pi, tau }
import ./canvas { Canvas, Placement, Xy, rgb }
import ./hall { Point }
import ./ink { ball, limb, shape, slab }
import ./lettering
import ./props { marble, veining }

// The part of the card that shows the hall.
pub const top_left: Xy = (276, 84)
pub const bottom_right: Xy = (1643.9, 939.9)

const back_scale = 0.25
const front_scale = 0.318
const wall_foot = 312.0
const wall_height = 930.0
const carpet = rgb(0x3f7f8c)

// Returns where and how large to draw something that stands at this place on the floor.
pub fn project(x: F64, y: F64) -> Placement {
  nearness = y / F64(hall.depth)
  scale = 1 / ((1 - nearness) / back_scale + nearness / front_scale)
  down = (scale - back_scale) / (front_scale - back_scale)
  Placement {
    at: (960 + (x - F64(hall.aisle_x)) * scale, wall_foot + (bottom_right.1 - wall_foot) * down),
    scale,
  }
}

pub fn standing_at(point: Point) -> Placement { project(F64(point.x), F64(point.y)) }

// Returns the place on the card of a point that's `height` above the floor.
pub fn above(point: Point, height: F64) -> Xy {
  foot = standing_at(point)
  (foot.at.0, foot.at.1 - height * foot.scale)
}

fn floor_patch(left: F64, back: F64, right: F64, front: F64) -> List<Xy> {
  [
    project(left, back).at,
    project(right, back).at,
    project(right, front).at,
    project(left, front).at,
  ]
}

pub fn draw(edit pen: Canvas) {
  pen.fill(
    [top_left, (bottom_right.0, top_left.1), bottom_right, (top_left.0, bottom_right.1)],
    rgb(0xe3dccb),
  )
  floor(edit pen)
  for side in hall.Side.all { side_wall(edit pen, side) }
  pen.place(standing_at(Point { x: hall.aisle_x, y: 0 }), (edit wall) => back_wall(edit wall))
}

fn floor(edit pen: Canvas) {
  (width, depth, middle) = (F64(hall.width), F64(hall.depth), F64(hall.aisle_x))
  pen.fill(floor_patch(0, 0, width, depth), rgb(0xf5f3ed))
  for row in 0..15 {
    for column in 0..22 {
      (x, y) = (200 * F64(column), 200 * F64(row))
      if (row + column) % 2 == 0 { pen.fill(floor_patch(x, y, x + 200, y + 200), rgb(0xe6eaea)) }

      // Each tile has a vein, which is scattered by a little arithmetic.
      (start, end) = (F64((row * 67 + column * 131) % 190), F64((row * 113 + column * 53) % 190))
      vein = canvas.curve(
        project(x + start, y).at,
        project(x + 100, y + end).at,
        project(x + end, y + 200).at,
        5,
      )
      pen.line(vein, 0.7, rgb(0xdcdfdd))
    }
  }

  pen.fill(floor_patch(middle - 150, 0, middle + 150, depth), ink.gold)
  pen.fill(floor_patch(middle - 135, 0, middle + 135, depth), carpet)
  for y in 700..hall.depth by 235 {
    diamond = [(-40.0, 0.0), (0.0, -50.0), (40.0, 0.0), (0.0, 50.0)]
    pen.fill(diamond[..].map(((dx, dy)) => project(middle + dx, F64(y) + dy).at), rgb(0x5b98a3))
  }
}

fn side_wall(edit pen: Canvas, side: hall.Side) {
  (back, front) = (side.point(hall.aisle_x, 0), side.point(hall.aisle_x, hall.depth))
  pen.fill([above(back, 0), above(front, 0), above(front, 130), above(back, 130)], rgb(0xc9bfa8))
  for height in [0.0, 130.0, 770.0, 900.0] {
    pen.line([above(back, height), above(front, height)], 1.2, ink.navy)
  }

  for y in 450..hall.depth by 480 {
    pen.place(standing_at(side.point(hall.aisle_x, y)), (edit foot) => {
      foot.place(
        Placement { at: (75 * F64(side.sign), 0) },
        (edit bay) => props.shaft(edit bay, 60, 760),
      )
    })
  }
}

fn back_wall(edit pen: Canvas) {
  slab(edit pen, (-2200, -wall_height), (4400, wall_height), rgb(0xefe9da))
  for bay in 0..4 {
    for sign in [-1.0, 1.0] {
      pen.place(Placement { at: (sign * (700 + 400 * F64(bay)), 0) }, (edit at) => window(edit at))
    }
  }

  vault(edit pen)
  for bay in 0..5 {
    for sign in [-1.0, 1.0] {
      pen.place(
        Placement { at: (sign * (500 + 400 * F64(bay)), -14) },
        (edit at) => props.shaft(edit at, 66, 735),
      )
    }
  }

  slab(edit pen, (-2200, -900), (4400, 135), marble)
  slab(edit pen, (-2200, -782), (4400, 16), ink.gold)
  lettering.write(edit pen, "First Provident", (-1180, -812), 58, rgb(0x9a7426), :center)
  lettering.write(edit pen, "Mutual and Usual", (1180, -812), 58, rgb(0x9a7426), :center)
  for x in [-2050.0, -330.0, 330.0, 2050.0] {
    shape(edit pen, ink.star((x, -840), 36, 8), ink.gold)
  }
}

fn window(edit pen: Canvas) {
  shape(edit pen, pen.arc((0, -600), (118, 118), pi, tau) + [(118, -290), (-118, -290)], ink.gold)
  shape(
    edit pen,
    pen.arc((0, -600), (100, 100), pi, tau) + [(100, -308), (-100, -308)],
    rgb(0xb9dcee),
  )
  for x in [-35.0, 35.0] { pen.line([(x, -310), (x, -600)], 6, ink.white) }
  for y in [-405.0, -502.0, -600.0] { pen.line([(-97, y), (97, y)], 6, ink.white) }
  for spoke in 1..4 {
    angle = pi * F64(spoke) / 4
    pen.line([(0, -600), (97 * angle.cos(), -600 - 97 * angle.sin())], 6, ink.white)
  }

  // Each teller's blind is down, with directions to another teller.
  slab(edit pen, (-105, -235), (210, 130), rgb(0x6fa287), 8)
  lettering.write(edit pen, "Next", (0, -180), 32, ink.white, :center)
  lettering.write(edit pen, "window", (0, -132), 28, ink.white, :center)
  slab(edit pen, (-200, -95), (400, 95), rgb(0xc9bfa8))
  slab(edit pen, (-200, -105), (400, 16), marble)
}

fn vault(edit pen: Canvas) {
  center = (0.0, -340.0)
  ball(edit pen, center, (335, 335), veining)
  ball(edit pen, center, (295, 295), ink.gold)
  ball(edit pen, center, (235, 235), rgb(0xecd18a))
  for bolt in 0..20 {
    angle = tau * F64(bolt) / 20
    ball(edit pen, (265 * angle.cos(), center.1 + 265 * angle.sin()), (12, 12), marble)
  }

  for spoke in 0..3 {
    (x, y) = (130 * (pi * F64(spoke) / 3).cos(), 130 * (pi * F64(spoke) / 3).sin())
    limb(edit pen, [(-x, center.1 - y), (x, center.1 + y)], 18, ink.gold)
  }

  ball(edit pen, center, (42, 42), ink.gold)
}

// Draws the clock above the vault.
pub fn clock(edit pen: Canvas, minutes: Int) {
  pen.place(
    Placement { at: above(Point { x: hall.aisle_x, y: 0 }, 775), scale: back_scale },
    (edit face) => {
      ball(edit face, (0, 0), (118, 118), ink.gold)
      ball(edit face, (0, 0), (98, 98), ink.white)
      for hour in 0..12 { hand(edit face, F64(hour) / 12, 76, 88, 6) }
      hand(edit face, F64(minutes) / 720, 0, 50, 13)
      hand(edit face, F64(minutes) / 60, 0, 76, 8)
    },
  )
}

fn hand(edit pen: Canvas, turns: F64, from: F64, to: F64, width: F64) {
  (x, y) = ((tau * turns).sin(), -(tau * turns).cos())
  pen.line([(x * from, y * from), (x * to, y * to)], width, ink.navy)
}

test "the aisle is centered, and nearer things are lower and larger" {
  (far, near) = (standing_at(hall.interview_spot), standing_at(hall.door))
  expect far.at.0 == 960 and near.at.0 == 960
  expect far.at.1 < near.at.1 and far.scale < near.scale
}
