// The red marks that explain the scene: who has just copied whom, and where the goats are going.
import math { tau }
import ./bodies { Body, point_on }
import ./borrower { Borrower }
import ./camera
import ./canvas { Canvas, Xy }
import ./day { Day }
import ./habits { Habit }
import ./ink
import ./lore
import ./scenery { above, standing_at }
import ./sight

// For how many ticks a convert is marked with an arrow, and with a stain on the floor.
const arrow_ticks = 8
const stain_ticks = 45

const arrow_width = 4.2

// How far a ring's string reaches to each side of its radius, in the ordinary view's units. It's
// rounded up to a tenth.
const ring_overhang = (10 * (ink.string_width / 2 / camera.zoom)).ceil() / 10

data Conversion { who: Int, habit: Habit, age: Int, teacher: Int }

fn recent_conversions(day: Day, ticks: Int) -> List<Conversion> {
  day.lore.origins.filter_map(((who, habit), origin) => {
    age = day.tick - origin.tick
    if age >= ticks { return none }
    Conversion { who, habit, age, teacher: try origin.sighting?.teacher }
  })
}

// Draws the marks that go under everyone's feet. The stains add up to a ripple across the hall.
pub fn draw_on_floor(edit pen: Canvas, day: Day) {
  for conversion in recent_conversions(day, stain_ticks) {
    freshness = 1 - F64(conversion.age) / F64(stain_ticks)
    pen.place(standing_at(day.looks[conversion.who].at), (edit floor) => {
      floor.oval((0, 0), (85, 62), ink.red.faded(0.24 * freshness))
    })
  }

  if day.verdict() == true { return }
  pen.place(standing_at(day.goats.at), (edit floor) => {
    floor.oval((0, 0), (125, 62), ink.white.faded(0.8))
    floor.line(floor.arc((0, 0), (125, 62), 0, tau), 14, ink.red)
  })
}

pub fn draw_in_air(edit pen: Canvas, day: Day, followed: Borrower?) {
  draw_arrows(edit pen, day, followed)
  draw_heading(edit pen, day)
  draw_stare(edit pen, day)
}

// An arrow of imitation, which is pulled toward `control`.
pub data Arrow { teacher: Int, learner: Int, habit: Habit, from: Xy, control: Xy, to: Xy }

// Returns the arrows of this moment. If someone is followed, it's just those to or from them.
pub fn arrows(day: Day, followed: Borrower?) -> List<Arrow> {
  claim every arrow in result {
    day.lore.origin(arrow.learner, arrow.habit) is some(origin)
      and origin.sighting?.teacher == arrow.teacher
      and day.tick - origin.tick < 8
      and (followed is none or followed == arrow.teacher or followed == arrow.learner)
  }

  ring = ring_of(day, followed)
  recent_conversions(day, arrow_ticks)
    .filter(each => followed is none or followed == each.teacher or followed == each.who)
    .map(conversion => {
      arrow = arrow_of(day, conversion)
      if ring is some(circle) {
        arrow.kept_out_of(circle, day, followed == arrow.learner)
      } else {
        arrow
      }
    })
}

fn ring_of(day: Day, followed: Borrower?) -> canvas.Circle? { Body(day, try followed).ring() }

fn arrow_of(day: Day, conversion: Conversion) -> Arrow {
  Conversion { who, habit, teacher, .. } = conversion
  (source, to) = (point_on(day, teacher, 175), point_on(day, who, 180))

  // An arrow from the goats starts a little way off, so as not to hide what they're doing.
  from = canvas.between(source, to, if teacher == lore.goats { 0.35 } else { 0.0 })
  middle = canvas.between(from, to, 0.5)
  control = (middle.0, middle.1 - 12 - (to.0 - from.0).abs() / 4)
  Arrow { teacher, learner: who, habit, from, control, to }
}

// Nothing of an arrow shows inside the followed applicant's ring. So one whose head would be lost
// there runs straight between the ring and the other borrower instead, and is long enough to have a
// head.
fn Arrow.kept_out_of(self, ring: canvas.Circle, day: Day, is_inward: Bool) -> Arrow {
  claim result.teacher == @teacher and result.learner == @learner and result.habit == @habit

  (center, inner, outer) = (ring.center, ring.radius - ring_overhang, ring.radius + ring_overhang)
  middle = ink.middle_of_head(@from, @control, @to, arrow_width) else return self
  if canvas.distance(center, middle) >= outer and canvas.distance(center, @to) >= inner {
    return self
  }

  (other, end) = if is_inward { (@teacher, @from) } else { (@learner, @to) }
  shortest = outer + 4 * arrow_width
  far = if canvas.distance(center, end) >= shortest {
    end
  } else {
    canvas.toward(center, Body(day, other).face, shortest)
  }

  near = canvas.toward(center, far, outer)
  (from, to) = if is_inward { (far, near) } else { (near, far) }
  Arrow { ..self, from, control: canvas.between(from, to, 0.5), to }
}

fn draw_arrows(edit pen: Canvas, day: Day, followed: Borrower? = none) {
  pen.sparing(ring_of(day, followed), (edit air) => {
    for arrow in arrows(day, followed) {
      ink.arrow(edit air, arrow.from, arrow.control, arrow.to, arrow_width)
    }
  })
}

fn draw_heading(edit pen: Canvas, day: Day) {
  if day.verdict() is none
      and day.goats.route.first() is some(goal)
      and day.goats.at.distance(goal) > 260 {
    (from, to) = (above(day.goats.at, 0), above(goal, 0))
    length = (to.0 - from.0).hypot(to.1 - from.1)

    // An arrow that points up the hall has to start farther off, to be clear of the raincoat.
    start = if to.1 < from.1 - 2 * (to.0 - from.0).abs() { 120.0 } else { 40.0 }
    if length > start + 30 {
      ink.straight_arrow(
        edit pen,
        canvas.between(from, to, start / length),
        canvas.between(from, to, min((start + 70) / length, 1)),
        12,
      )
    }
  }
}

fn draw_stare(edit pen: Canvas, day: Day) {
  if day.goats.act is :stare
      and day.goats.victim is some(victim)
      and sight.can_see(day.goats.at, day.looks[victim].at) {
    (from, to) = (point_on(day, lore.goats, 300), point_on(day, victim, 150))
    for dash in 1..7 {
      pen.line(
        [canvas.between(from, to, F64(dash) / 7), canvas.between(from, to, (F64(dash) + 0.4) / 7)],
        3,
        ink.red,
      )
    }
  }
}

test "the arrows are those of the latest glances, and there are none before the first" {
  expect recent_conversions(Day.until(3, 30), stain_ticks).is_empty()
  day = Day.until(3, 100)
  recent = recent_conversions(day, arrow_ticks)
  earlier = Day.until(3, 100 - arrow_ticks)
  expect 0 < recent.size == day.census.believers(:eat_form) - earlier.census.believers(:eat_form)
}
