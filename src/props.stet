// The things that stand in the hall. Each is drawn in centimetres, with its foot at the origin.
import math { pi }
import ./canvas { Canvas, Placement, rgb }
import ./hall { Piece }
import ./ink { ball, limb, shape, slab }

pub const marble = rgb(0xf7f3ea)
pub const veining = rgb(0xd5cdbd)
const terracotta = rgb(0xcf7549)
const upholstery = rgb(0x5f9c94)

pub fn leaf(edit pen: Canvas, length: F64) {
  tip = (0.0, -length)
  outline = canvas.curve((0, 0), (length * 0.36, -length * 0.55), tip, 4)
    + canvas.curve(tip, (-length * 0.36, -length * 0.55), (0, 0), 4)[1..4]
  shape(edit pen, outline, ink.leaf)
}

// Every few bites cost the plant a leaf, but nobody likes to take the last one.
pub fn plant(edit pen: Canvas, bites: Int) {
  pen.place(Placement { at: (0, -42) }, (edit soil) => {
    for i, lean in [-1.1, 1.1, 0.38, -0.38, -0.75, 0.75, 0.0] {
      soil.place(Placement { turn: lean }, (edit frond) => {
        stalk = 44 - 16 * lean.abs()
        frond.line([(0, 0), (0, -stalk)], 4, rgb(0x2c6b3c))
        if bites < 3 * (i + 1) or i == 6 {
          frond.place(Placement { at: (0, 12 - stalk) }, (edit tip) => leaf(edit tip, 58))
        }
      })
    }
  })

  shape(edit pen, [(-24, -38), (24, -38), (17, 0), (-17, 0)], terracotta)
  slab(edit pen, (-28, -46), (56, 10), terracotta, 2)
}

pub fn furniture(edit pen: Canvas, piece: Piece, half_length: F64) {
  (left, length, top) = (-half_length, 2 * half_length, -F64(piece.height))
  for x in [left + 14, -6, half_length - 26] { slab(edit pen, (x, top), (12, 18 - top), ink.wood) }

  match piece {
    :bench => slab(edit pen, (left, top - 16), (length, 34), rgb(0xd2a679), 6)
    :sofa => {
      slab(edit pen, (left + 8, top - 52), (length - 16, 60), upholstery, 22)
      slab(edit pen, (left, top - 10), (length, 56), rgb(0x7db8ae), 12)
      for x in [left - 6, half_length - 22] {
        slab(edit pen, (x, top - 30), (28, 78), upholstery, 13)
      }
    }
    :desk => {
      slab(edit pen, (left + 8, top), (length - 16, 42), ink.wood)
      slab(edit pen, (left, top - 18), (length, 36), rgb(0xd2a679), 3)
      pen.rectangle((left + 14, top - 12), (length - 28, 22), rgb(0x6fa287))
    }
  }
}

pub fn shaft(edit pen: Canvas, radius: F64, height: F64) {
  slab(edit pen, (-radius * 0.82, -height), (radius * 1.64, height), marble)
  pen.rectangle((radius * 0.45, -height), (radius * 0.37, height), rgb(0xe6dfd0))
  for flute in -2..=2 {
    x = radius * 0.29 * F64(flute)
    pen.line([(x, -50), (x, 40 - height)], 4, veining)
  }

  slab(edit pen, (-radius * 0.95, -34), (radius * 1.9, 20), ink.gold, 10)
  slab(edit pen, (-radius * 1.05, -14), (radius * 2.1, 34), marble)
  slab(edit pen, (-radius, -height), (radius * 2, 20), ink.gold, 6)
  for x in [-radius * 0.9, radius * 0.9] {
    ball(edit pen, (x, 18 - height), (14, 14), ink.gold)
    pen.oval((x, 18 - height), (4, 4), ink.navy)
  }

  slab(edit pen, (-radius * 1.1, -height - 14), (radius * 2.2, 14), marble)
}

// A column in the hall holds up nothing but a golden pig.
pub fn column(edit pen: Canvas) {
  shaft(edit pen, F64(hall.column_radius), 250)
  pen.place(Placement { at: (0, -268) }, (edit top) => {
    for x in [-22.0, 20.0] { limb(edit top, [(x, -20), (x, -4)], 12, ink.gold) }
    top.line(top.arc((-46, -50), (8, 8), 0, 1.5 * pi), 4, ink.navy)
    shape(edit top, [(14, -64), (28, -80), (34, -56)], ink.gold)
    slab(edit top, (34, -49), (20, 20), ink.gold, 5)
    ball(edit top, (0, -40), (42, 29), ink.gold)
    top.oval((27, -47), (3.5, 3.5), ink.navy)
    top.line([(-14, -60), (4, -60)], 4, ink.navy)
  })
}

test "a grazed plant loses all its leaves but one" {
  for (bites, has_side_leaf) in [(0, true), (1000, false)] {
    var pen = Canvas.new(200, 200, 1)
    pen.place(Placement { at: (100, 190) }, (edit floor) => plant(edit floor, bites))
    expect pen.color_at((100, 85)) == ink.leaf
    expect (pen.color_at((55, 125)) == ink.leaf) == has_side_leaf
  }
}
