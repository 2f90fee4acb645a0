// The manager, and what happens at closing time. In the event of a mortgage, keys drop from the
// ceiling. Approved goats also get a house, and refused ones get the manager's plant.
import math { pi, tau }
import ./borrower { Borrower }
import ./canvas { Canvas, Color, Placement, Xy, rgb }
import ./clock
import ./crowd { Party }
import ./day { Day }
import ./figures { Outfit, Pose }
import ./hall { Point }
import ./ink { ball, limb, shape, slab }
import ./lettering
import ./props
import ./scenery { above, standing_at }

const rostrum = Point { x: hall.aisle_x, y: 170 }
const roof_height = 370.0
const named_size: Xy = (350, 116)
const plate_corner = 16.0

// Returns how far along a part of the ceremony is, from 0 to 1. Its ticks count from closing time.
fn progress(day: Day, from: Int, to: Int) -> F64 {
  (F64(day.tick - clock.closing - from) / F64(to - from)).clamp(0, 1)
}

fn eased(part: F64) -> F64 { 1 - (1 - part) * (1 - part) }

pub fn has_plant_been_taken(day: Day) -> Bool {
  day.verdict() == false and progress(day, 0, 20) == 1
}

// How high the goats are, as they jump onto their new roof.
pub fn goats_height(day: Day) -> F64 {
  jump = if day.verdict() == true { progress(day, 85, 103) } else { 0.0 }
  roof_height * jump + 150 * (pi * jump).sin()
}

pub fn manager(edit pen: Canvas, day: Day) {
  outfit = Outfit {
    jacket: rgb(0x2a2f3a),
    trousers: rgb(0x2a2f3a),
    skin: rgb(0xf6d3b3),
    hair: rgb(0xe8e8ea),
    has_long_hair: false,
  }

  pen.place(standing_at(rostrum), (edit foot) => {
    foot.place(Placement { at: (0, -180), scale: 1.6 }, (edit chair) => {
      figures.applicant(edit chair, outfit, Pose {})
      slab(edit chair, (-13, -200), (30, 34), ink.navy, 2)
      chair.line([(-24, -164), (28, -164)], 6, ink.navy)
      chair.line([(1, -141), (17, -141)], 5, ink.white)
    })

    if not has_plant_been_taken(day) {
      foot.place(Placement { at: (-150, -280) }, (edit top) => props.plant(edit top, 0))
    }

    slab(edit foot, (-200, -265), (400, 245), rgb(0x7a4a32))
    slab(edit foot, (-220, -282), (440, 24), props.marble, 4)
    slab(edit foot, (-230, -28), (460, 32), props.marble)
    slab(edit foot, (-145, -236), (290, 66), ink.gold, 6)
    lettering.write(edit foot, "Manager", (0, -184), 38, ink.navy, :center)
  })
}

// Draws the lights that lead refused goats to the exit.
pub fn draw_on_floor(edit pen: Canvas, day: Day) {
  if day.verdict() != false { return }
  for y in 700 + day.tick * 12 % 240..hall.depth - 170 by 240 {
    if y < day.goats.at.y + 60 { continue }
    (from, to) = (Point { x: hall.aisle_x, y }, Point { x: hall.aisle_x, y: y + 170 })
    ink.straight_arrow(edit pen, above(from, 0), above(to, 0), 11, ink.white)
  }
}

pub fn house(edit pen: Canvas, day: Day) {
  if day.verdict() != true { return }
  lowered = eased(progress(day, 15, 80))
  pen.place(standing_at(hall.house_spot), (edit plot) => {
    plot.place(Placement { at: (0, -3000 * (1 - lowered)) }, (edit hanging) => {
      if lowered < 1 { hanging.line([(0, -roof_height), (0, -4000)], 8, ink.navy) }
      draw_house(edit hanging)
    })
  })
}

fn draw_house(edit pen: Canvas) {
  slab(edit pen, (-175, -220), (350, 220), ink.white)
  slab(edit pen, (115, -385), (42, 110), rgb(0xcf7549))
  shape(edit pen, [(-215, -215), (-110, -roof_height), (110, -roof_height), (215, -215)], ink.red)
  slab(edit pen, (-38, -150), (76, 150), ink.green, 4)
  ball(edit pen, (22, -72), (5, 5), ink.gold)
  for x in [-108.0, 108.0] {
    slab(edit pen, (x - 38, -165), (76, 76), rgb(0xb9dcee))
    pen.line([(x, -165), (x, -89)], 5, ink.navy)
    pen.line([(x - 38, -127), (x + 38, -127)], 5, ink.navy)
    pen.place(
      Placement { at: (x * 1.15, 20), scale: 0.8 },
      (edit garden) => props.plant(edit garden, 0),
    )
  }
}

// Draws a key on a tube for each approved member of a party. The origin is at the party's feet.
pub fn keys(edit pen: Canvas, day: Day, party: Party) {
  approvals = day.approvals else return
  for level, who in party.members.list() {
    if not approvals[who] { continue }

    // The keys nearest the manager drop first.
    delay = 8 + party.at.distance(rostrum) / 70
    drop = progress(day, delay, delay + 16)
    if drop == 0 { continue }

    x = (if (level == 1) == party.faces_left { 44.0 } else { -44.0 })
      + 5 * (F64(day.tick + 5 * who) / 4).sin()
    y = -190 - figures.storey * F64(level) - 3400 * (1 - eased(drop))
    pen.line([(x, y), (x, -4000)], 2.5, ink.gold.faded(0.3))
    pen.place(Placement { at: (x, y) }, (edit hook) => {
      limb(edit hook, [(13, 40), (0, 40), (0, 55), (13, 55)], 7, ink.yellow)
      limb(edit hook, [(0, 10), (0, 55)], 8, ink.yellow)
      ball(edit hook, (0, 5), (17, 17), ink.yellow)
      hook.oval((0, 3), (6, 6), ink.navy)
    })
  }
}

// Brings the manager's stamp down on the picture itself.
pub fn stamp(edit pen: Canvas, day: Day) {
  claim before lettering.write(_, shown, _, _, _, _) {
    (shown == "Approved" and day.verdict() == true)
      or (shown == "Refused" and day.verdict() == false)
  }

  is_approved = day.verdict() else return
  (word, color) = wording(is_approved)
  pen.place(landing(day, (585, 205)), (edit mark) => {
    plate(edit mark, (450, 112), color)
    lettering.write(edit mark, word, (0, 27), 54, color, :center)
  })
}

// The stamp in a close-up, which says whose verdict it is.
pub fn named_stamp(edit pen: Canvas, day: Day, who: Borrower, center: Xy) {
  claim before lettering.write(_, shown, _, _, _, _) {
    day.approvals is some(approved)
      and (shown == borrower.name(who)
        or shown == if approved[who] { "Approved" } else { "Refused" })
  }

  is_approved = day.verdict_on(who) else return
  (word, color) = wording(is_approved)
  pen.place(landing(day, center), (edit mark) => {
    plate(edit mark, named_size, color)
    lettering.write(edit mark, word, (0, 4), 42, color, :center)
    lettering.write(edit mark, borrower.name(who), (0, 38), 20, color, :center)
  })
}

// Returns how far a point is from a close-up's stamp as it's drawn now. Under it, that's negative.
pub fn gap_to_named_stamp(day: Day, center: Xy, point: Xy) -> F64 {
  Placement { scale, turn, .. } = landing(day, center)
  (x, y) =
    Placement { scale: 1 / scale, turn: -turn }.locate((point.0 - center.0, point.1 - center.1))
  across = max(x.abs() - (named_size.0 / 2 - plate_corner), 0)
  down = max(y.abs() - (named_size.1 / 2 - plate_corner), 0)
  scale * (across.hypot(down) - plate_corner)
}

fn wording(is_approved: Bool) -> (Str, Color) {
  if is_approved { ("Approved", ink.green) } else { ("Refused", ink.red) }
}

// A stamp shrinks as it comes down.
fn landing(day: Day, center: Xy) -> Placement {
  Placement { at: center, scale: 1.3 - 0.3 * progress(day, 0, 5), turn: -tau / 50 }
}

fn plate(edit pen: Canvas, size: Xy, color: Color) {
  (width, height) = size
  pen.rectangle((-width / 2, -height / 2), size, color, plate_corner)
  pen.rectangle((8 - width / 2, 8 - height / 2), (width - 16, height - 16), ink.white, 9)
}
