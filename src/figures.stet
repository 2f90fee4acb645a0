// Applicants, drawn in centimetres, facing right, with their feet at the origin.
import math { pi, tau }
import ./canvas { Canvas, Color, Placement, Xy, rgb }
import ./habits { Habit, Habits }
import ./ink { ball, limb, shape, slab }
import ./lettering
import ./props

pub data Outfit { jacket: Color, trousers: Color, skin: Color, hair: Color, has_long_hair: Bool }

// Nobody wears yellow or red, which belong to the raincoat and the arrows.
const jackets: [u32; 7] = [0x4a78b5, 0x8fb2d9, 0x687a94, 0x8d84b8, 0x3d5a8a, 0xaab6c4, 0x5aa0c4]
const skins: [u32; 5] = [0xf6d3b3, 0xe5b48c, 0xb9825a, 0xfadfc8, 0x8f6142]
const hairs: [u32; 6] = [0x2b2623, 0x6b4426, 0xc9a05c, 0x2b2623, 0xb9bcc2, 0x8f4a2a]

pub fn outfit(who: Int) -> Outfit {
  mixed = who * 7919 % 1009
  Outfit {
    jacket: rgb(jackets[mixed % 7]),
    trousers: rgb(if mixed % 4 == 0 { 0x6d7686 } else { 0x34425c }),
    skin: rgb(skins[mixed % 5]),
    hair: rgb(hairs[mixed % 6]),
    has_long_hair: mixed % 11 < 5,
  }
}

pub type Stance = standing | walking | riding

pub data Pose {
  doing: Habits = Habits {},
  stance: Stance = :standing,
  beat: F64 = 0,  // A number of ticks, which drives the repeating movements.
  bites: Int = 0,
  is_nervous: Bool = false,
  is_steady: Bool = false,  // Those in a three have to keep their movements small.
}

// How much higher each of a three is than the one below.
pub const storey = 84.0

const head_above_hips: Xy = (2, -78)

pub fn applicant(edit pen: Canvas, outfit: Outfit, pose: Pose) {
  legs(edit pen, outfit, pose)
  pen.place(hips_of(pose), (edit hips) => upper_body(edit hips, outfit, pose))
}

fn hips_of(pose: Pose) -> Placement {
  lean = if pose.doing.has(:butt) { 0.62 + 0.14 * (pose.beat * 0.9).sin() } else { 0.0 }
  Placement { at: (0, -70), turn: if pose.is_steady { lean / 3 } else { lean } }
}

// Returns the middle of the head, which moves as they lean.
pub fn face_at(pose: Pose) -> Xy { hips_of(pose).locate(head_above_hips) }

fn legs(edit pen: Canvas, outfit: Outfit, pose: Pose) {
  for side in [-1.0, 1.0] {
    swing = if pose.stance is :walking { 16 * side * (pose.beat * 0.85).sin() } else { 0.0 }
    leg: List<Xy> = if pose.stance is :riding {
      [(8 * side, -70), (29 * side, -52), (31 * side, -20)]
    } else {
      [(8 * side, -70), (8 * side + swing, -8)]
    }

    (x, y) = leg[leg.size - 1]
    limb(edit pen, leg, 13, outfit.trousers)
    pen.line([(x - 3, y + 4), (x + 9, y + 4)], 10, ink.navy)
  }
}

// The origin is at the hips.
fn upper_body(edit pen: Canvas, outfit: Outfit, pose: Pose) {
  wave = 12 * (pose.beat * 1.1).sin()
  (back_arm, front_arm): ([Xy; 3], [Xy; 3]) = if pose.doing.has(:flap) {
    ([(-16, -48), (-36, -62), (-44 - wave, -92)], [(16, -48), (36, -62), (44 + wave, -92)])
  } else if pose.doing.has(:eat_form) {
    ([(-16, -48), (-23, -26), (-21, -4)], [(15, -48), (34, -32), (37, -54)])
  } else {
    ([(-16, -48), (-23, -26), (-21, -4)], [(15, -48), (21, -22), (25, -14)])
  }

  limb(edit pen, back_arm, 10, outfit.jacket)
  ball(edit pen, back_arm[2], (5, 5), outfit.skin)
  slab(edit pen, (-17, -56), (34, 60), outfit.jacket, 9)
  pen.fill([(-5, -56), (11, -56), (3, -32)], ink.white)
  pen.place(Placement { at: head_above_hips }, (edit neck) => head(edit neck, outfit, pose))
  limb(edit pen, front_arm, 10, outfit.jacket)

  sheet = if pose.doing.has(:eat_form) {
    Placement { at: (31, -72), turn: -1.2 + wave / 90, scale: 1.15 }
  } else {
    Placement { at: (front_arm[2].0 + 2, front_arm[2].1 - 13), turn: 0.15, scale: 0.8 }
  }

  pen.place(sheet, (edit hand) => form(edit hand, pose.bites))
  ball(edit pen, front_arm[2], (5, 5), outfit.skin)
  if pose.doing.has(:butt) { shape(edit pen, ink.star((14, -108), 17, 6), ink.yellow) }
}

// The origin is in the middle of the head.
fn head(edit pen: Canvas, outfit: Outfit, pose: Pose) {
  if outfit.has_long_hair { slab(edit pen, (-23, -14), (24, 36), outfit.hair, 10) }
  ball(edit pen, (0, 0), (19, 20), outfit.skin)
  pen.fill(pen.arc((0, 0), (20, 21), 0.85 * pi, 1.85 * pi) + [(0, -11), (-10, -5)], outfit.hair)

  gaze = if pose.is_nervous { 4.0 } else { 0.0 }
  for x in [0.0, 12.0] {
    if pose.doing.has(:stare) {
      ball(edit pen, (x * 1.6 - 5, -3), (8.5, 9.5), ink.white)
      pen.oval((x * 1.6 - 4, -3), (3.2, 3.2), ink.navy)
    } else {
      pen.oval((x, gaze - 1), (2.3, 2.6), ink.navy)
    }
  }

  if pose.doing.has(:bleat) {
    pen.oval((7, 11), (5, 6), ink.navy)
  } else {
    pen.line([(3, 11 + gaze / 2), (10, 11 + gaze / 2)], 1.8, ink.navy)
  }

  if pose.doing.has(:graze) { sprig(edit pen, (8, 12)) }
  if pose.is_nervous {
    shape(edit pen, pen.arc((-27, -17), (4, 4), -0.1 * pi, 1.1 * pi) + [(-27, -28)], rgb(0xa5dcf7))
  }
}

pub fn sprig(edit pen: Canvas, mouth: Xy) {
  for turn in [2.3, 1.5] {
    pen.place(Placement { at: mouth, turn }, (edit stem) => props.leaf(edit stem, 36))
  }
}

// A mortgage form, centered on the origin and eaten from the top. They come in triplicate, and
// more.
pub fn form(edit pen: Canvas, bites: Int) {
  top = if bites == 0 { -19.0 } else { -19 + 5 * F64((bites - 1) % 3) }
  rim: List<Xy> = if bites == 0 {
    [(-14, top), (14, top)]
  } else {
    [
      (-14, top),
      (-10, top + 7),
      (-4, top + 4),
      (0, top + 11),
      (6, top + 6),
      (10, top + 8),
      (14, top),
    ]
  }

  shape(edit pen, rim + [(14, 19), (-14, 19)], ink.white)
  for y in [-11.0, -4.0, 4.0, 11.0] {
    if bites == 0 or y > top + 12 { pen.line([(-8, y), (8, y)], 2, ink.slate) }
  }
}

// A speech bubble whose tail is at the origin. It mustn't be mirrored.
pub fn bubble(edit pen: Canvas, text: Str) {
  width = lettering.width_of(text, 17) + 20
  shape(edit pen, [(-8, -14), (8, -14), (0, 0)], ink.white)
  slab(edit pen, (-width / 2, -44), (width, 32), ink.white, 14)
  pen.fill([(-8, -15), (8, -15), (0, -1)], ink.white)
  lettering.write(edit pen, text, (0, -19.5), 17, ink.navy, :center)
}

test "every habit that's done on the spot changes how an applicant is drawn" {
  gestures: List<Habit?> = [none, :eat_form, :graze, :stare, :flap, :bleat, :butt]
  pictures = gestures.map(shown => {
    var pen = Canvas.new(100, 100, 0.5)
    pose = Pose { doing: Habits.of(habit => shown == habit) }
    pen.place(Placement { at: (100, 195) }, (edit foot) => applicant(edit foot, outfit(1), pose))
    pen.ppm()
  })

  expect Set.of(pictures).size == 7
}
