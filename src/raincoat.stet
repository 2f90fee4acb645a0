// The goats, drawn in centimetres, facing right, with the lowest hooves at the origin.
import ./canvas { Canvas, Color, Placement, Xy, rgb }
import ./figures { Pose }
import ./habits
import ./ink { ball, limb, shape, slab }

pub const height = 290.0
pub const eye_level = 240.0

const bottom_fur = rgb(0x9a7355)
const middle_fur = rgb(0xb8b8bd)
const top_fur = rgb(0xfffdf6)
const horn = rgb(0xc9a877)
const lining = rgb(0xd9990a)

pub fn is_cloth(color: Color) -> Bool { color == ink.yellow or color == lining }

pub fn draw(edit pen: Canvas, pose: Pose) {
  legs(
    edit pen,
    bottom_fur,
    if pose.stance is :walking { 9 * (pose.beat * 0.9).sin() } else { 0.0 },
  )
  pen.place(hem_of(pose), (edit hem) => {
    hem.place(Placement { at: (0, 30) }, (edit body) => {
      if pose.doing.has(:stack) { open_coat(edit body) } else { closed_coat(edit body, pose) }
      top_goat(edit body, pose)
    })
  })
}

fn hem_of(pose: Pose) -> Placement {
  sway = if pose.stance is :walking { 0.05 * (pose.beat * 0.4).sin() } else { 0.0 }
  lean = if pose.doing.has(:butt) { 0.42 } else if pose.doing.has(:graze) { 0.1 } else { sway }
  Placement { at: (0, -30), turn: lean }
}

// Returns the middle of the top goat's head, which moves as they lean.
pub fn face_at(pose: Pose) -> Xy { hem_of(pose).locate((2, 30 - eye_level)) }

fn legs(edit pen: Canvas, fur: Color, swing: F64) {
  for i, x in [-28.0, -15.0, 13.0, 26.0] {
    foot = x + if i % 2 == 0 { swing } else { -swing }
    limb(edit pen, [(x, -40), (foot, -8)], 7, fur)
    pen.rectangle((foot - 6, -9), (13, 10), ink.navy, 2)
  }
}

fn sleeve(edit pen: Canvas, points: [Xy; 3]) {
  limb(edit pen, [points[1], canvas.between(points[1], points[2], 1.35)], 8, ink.navy)
  limb(edit pen, points, 19, ink.yellow)
}

fn closed_coat(edit pen: Canvas, pose: Pose) {
  wave = 20 * (pose.beat * 1.1).sin()
  is_flapping = pose.doing.has(:flap)
  sleeve(
    edit pen,
    if is_flapping {
      [(-28, -190), (-66, -206), (-84 - wave, -244)]
    } else {
      [(-28, -190), (-50, -158), (-54, -124)]
    },
  )
  limb(edit pen, [(-44, -52), (-58, -66)], 8, bottom_fur)
  shape(
    edit pen,
    [(-33, -204), (33, -204), (37, -120), (50, -32), (-50, -32), (-37, -120)],
    ink.yellow,
  )
  pen.line([(4, -190), (4, -33)], 2.5, ink.navy)
  for y in [-178.0, -136.0, -92.0, -62.0] {
    for x in [-12.0, 20.0] { pen.oval((x, y), (3.5, 3.5), ink.navy) }
  }

  slab(edit pen, (-38, -122), (76, 12), lining)
  slab(edit pen, (-4, -124), (16, 16), ink.cream, 2)

  // The middle goat looks out between two buttons, and the bottom one from under the hem.
  pen.oval((4, -157), (19, 10), ink.navy)
  for x in [-4.0, 12.0] { eye(edit pen, (x, -157), 4.5) }
  reach = if pose.doing.has(:graze) { 10.0 } else { 0.0 }
  pen.place(Placement { at: (46 + reach, -54) }, (edit neck) => profile(edit neck, bottom_fur))
  if pose.doing.has(:graze) { figures.sprig(edit pen, (80, -48)) }

  for side in [-1.0, 1.0] {
    shape(edit pen, [(4, -182), (40 * side, -196), (28 * side, -220)], lining)
  }

  arm: [Xy; 3] = if is_flapping {
    [(28, -190), (66, -206), (84 + wave, -244)]
  } else if pose.doing.has(:eat_form) {
    [(28, -190), (66, -166), (58, -194)]
  } else {
    [(28, -190), (50, -158), (66, -140)]
  }

  sleeve(edit pen, arm)
  if not pose.doing.has(:eat_form) {
    held = canvas.between(arm[1], arm[2], 1.5)
    pen.place(
      Placement { at: (held.0 + 6, held.1 - 14), turn: 0.2 },
      (edit hoof) => figures.form(edit hoof, pose.bites),
    )
  }
}

fn open_coat(edit pen: Canvas) {
  shape(edit pen, [(-33, -208), (33, -208), (88, -180), (80, -36), (-80, -36), (-88, -180)], lining)
  for side in [-1.0, 1.0] {
    shape(
      edit pen,
      [(30 * side, -210), (96 * side, -184), (92 * side, -28), (70 * side, -40), (68 * side, -170)],
      ink.yellow,
    )
    sleeve(edit pen, [(34 * side, -202), (74 * side, -200), (102 * side, -188)])
  }

  for level, fur in [bottom_fur, middle_fur, top_fur] {
    pen.place(Placement { at: (0, -68 * F64(level)) }, (edit back) => {
      if level > 0 { legs(edit back, fur, 0) }
      limb(edit back, [(-34, -58), (-45, -70)], 7, fur)
      slab(edit back, (-37, -67), (72, 34), fur, 16)
      if level < 2 {
        back.place(Placement { at: (42, -68) }, (edit neck) => profile(edit neck, fur))
      }
    })
  }
}

// A goat's eye, with its level pupil.
fn eye(edit pen: Canvas, at: Xy, radius: F64) {
  ball(edit pen, at, (radius, radius), rgb(0xfff0a8))
  pen.line([(at.0 - radius * 0.45, at.1), (at.0 + radius * 0.45, at.1)], radius * 0.6, ink.navy)
}

fn profile(edit pen: Canvas, fur: Color) {
  limb(edit pen, [(0, -10), (-5, -22), (-15, -26)], 4, horn)
  shape(edit pen, [(14, 10), (24, 10), (17, 26)], fur)
  shape(edit pen, [(-8, -8), (6, -13), (29, 1), (28, 11), (6, 13), (-8, 6)], fur)
  limb(edit pen, [(-5, -3), (-16, 3)], 6, fur)
  eye(edit pen, (8, -2), 3.5)
}

// Whichever way the others are going, the top goat looks straight at you.
fn top_goat(edit pen: Canvas, pose: Pose) {
  pen.place(Placement { at: (2, -eye_level) }, (edit face) => {
    limb(edit face, [(0, 20), (0, 42)], 20, top_fur)
    for side in [-1.0, 1.0] {
      limb(edit face, canvas.curve((9 * side, -18), (12 * side, -48), (32 * side, -46), 4), 7, horn)
      shape(
        edit face,
        [(18 * side, -13), (38 * side, -12), (50 * side, 4), (32 * side, 3)],
        top_fur,
      )
    }

    shape(edit face, [(-8, 32), (8, 32), (0, 58)], top_fur)
    shape(
      edit face,
      [(-14, -21), (14, -21), (23, -6), (13, 32), (6, 37), (-6, 37), (-13, 32), (-23, -6)],
      top_fur,
    )
    for side in [-1.0, 1.0] {
      eye(edit face, (13 * side, -1), if pose.doing.has(:stare) { 11.0 } else { 6.0 })
    }

    face.fill([(-6, 19), (6, 19), (0, 26)], ink.navy)
    if pose.doing.has(:bleat) {
      face.oval((0, 32), (6, 6), ink.navy)
    } else {
      face.line([(-6, 30), (6, 30)], 2, ink.navy)
    }

    if pose.doing.has(:eat_form) {
      face.place(
        Placement { at: (24, 36), turn: -1.3, scale: 1.3 },
        (edit mouth) => figures.form(edit mouth, pose.bites),
      )
    }

    if pose.doing.has(:butt) { shape(edit face, ink.star((34, -34), 26, 6), ink.yellow) }
  })
}

test "the raincoat hides the middle goat until it falls open" {
  is_open = each(false, true)
  var pen = Canvas.new(300, 300, 1)
  pose = Pose { doing: habits.Habits.of(habit => is_open and habit is :stack) }
  pen.place(Placement { at: (150, 295) }, (edit foot) => {
    draw(edit foot, pose)
    expect foot.color_at((-22, -130)) == if is_open { middle_fur } else { ink.yellow }
  })
}
