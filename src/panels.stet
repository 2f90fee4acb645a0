// The eight instruction panels, which show whatever most of the hall believes is required.
import ./borrower { Borrower }
import ./canvas { Canvas, Placement, Xy, rgb }
import ./day { Day }
import ./figures { Pose }
import ./habits { Habit, Habits }
import ./ink { arrow, straight_arrow }
import ./lettering
import ./props

const width = 248.0
const height = 238.0
const floor_y = 166.0
const amended_paper = rgb(0xfff0bd)

// For how many ticks a panel announces that it has changed.
const fanfare_ticks = 50

// Steps 1 to 4 run down the left of the card, and 5 to 8 down the right.
fn corner(habit: Habit) -> Xy {
  (if Int(habit) < 4 { 13 } else { 1659 }, 81 + 250 * F64(Int(habit) % 4))
}

pub fn draw(edit pen: Canvas, day: Day, followed: Borrower? = none) {
  claim before check_mark(_, habit) { followed is some(who) and day.lore.knows(who, habit) }

  for habit in Habit.all {
    pen.place(Placement { at: corner(habit) }, (edit panel) => draw_panel(edit panel, day, habit))
    if followed is some(who) and day.lore.knows(who, habit) { check_mark(edit pen, habit) }
  }
}

fn check_mark(edit pen: Canvas, habit: Habit) {
  (left, top) = corner(habit)
  pen.place(Placement { at: (left + width - 17, top + 17) }, (edit mark) => {
    mark.oval((0, 0), (21, 21), ink.white)
    mark.oval((0, 0), (18, 18), ink.green)
    mark.line([(-9, 1), (-3, 8), (9, -7)], 5, ink.white)
  })
}

fn draw_panel(edit pen: Canvas, day: Day, habit: Habit) {
  claim before new_way(_, shown, _) { shown == habit and day.census.is_required(habit) }
  claim before old_way(_, shown) { shown == habit and not day.census.is_required(habit) }
  claim before write_caption(_, words) {
    words == if day.census.is_required(habit) { habit.instruction } else { habit.old_instruction }
  }

  is_required = day.census.is_required(habit)
  is_news = day.amended.get(habit) is some(tick) and day.tick < tick + fanfare_ticks
  rim = if is_news { 6.0 } else { 2.5 }
  pen.rectangle((0, 0), (width, height), if is_news { ink.red } else { ink.navy }, 12)
  pen.rectangle((rim, rim), (width - 2 * rim, height - 2 * rim), ink.white, 12 - rim)
  pen.rectangle((8, 8), (width - 16, floor_y), if is_required { amended_paper } else { ink.sky }, 6)
  pen.clipped((8, 8), (width - 8, floor_y + 8), (edit frame) => {
    frame.place(floor_of(habit), (edit floor) => {
      if is_required {
        new_way(edit floor, habit, F64(day.tick))
      } else {
        old_way(edit floor, habit)
      }
    })
  })

  pen.oval((29, 29), (16, 16), if is_required { ink.red } else { ink.navy })
  lettering.write(edit pen, "{habit.step()}", (29, 38), 18, ink.white, :center)
  write_caption(edit pen, if is_required { habit.instruction } else { habit.old_instruction })
  meter(edit pen, day.census.believers(habit), day.census.borrowers.size)
  if is_news {
    pen.place(Placement { at: (190, 150), turn: -0.16 }, (edit stamp) => {
      stamp.rectangle((-52, -14), (104, 28), ink.red, 4)
      lettering.write(edit stamp, "Amended", (0, 7), 14, ink.white, :center)
    })
  }
}

// Returns where a panel's picture stands. The taller ones are drawn smaller.
fn floor_of(habit: Habit) -> Placement {
  scale = if habit is :stack { 0.43 } else if habit is :climb { 0.62 } else { 0.82 }
  Placement { at: (width / 2, floor_y), scale }
}

fn caption_size(caption: Str) -> F64 {
  min(16, 16 * (width - 26) / lettering.width_of(caption, 16))
}

fn write_caption(edit pen: Canvas, caption: Str) {
  lettering.write(edit pen, caption, (width / 2, 201), caption_size(caption), ink.navy, :center)
}

// Shows how many believe in the new way, with a mark at the half that it has to pass.
fn meter(edit pen: Canvas, believers: Int, borrowers: Int) {
  length = width - 36
  pen.rectangle((18, 214), (length, 9), ink.sky)
  pen.rectangle((18, 214), (length * F64(believers) / F64(borrowers), 9), ink.red)
  pen.line([(width / 2, 211), (width / 2, 226)], 2, ink.navy)
}

fn model(edit pen: Canvas, who: Int, at: Xy, pose: Pose, is_mirrored: Bool = false) {
  pen.place(
    Placement { at, is_mirrored },
    (edit foot) => figures.applicant(edit foot, figures.outfit(who), pose),
  )
}

fn plant(edit pen: Canvas, bites: Int) {
  pen.place(Placement { at: (66, 0), scale: 1.05 }, (edit foot) => props.plant(edit foot, bites))
}

fn bench(edit pen: Canvas) {
  pen.place(Placement { at: (55, -18) }, (edit foot) => props.furniture(edit foot, :bench, 100))
}

fn old_way(edit pen: Canvas, habit: Habit) {
  (who, still) = (habit.step(), Pose {})
  match habit {
    :eat_form => {
      model(edit pen, who, (-20, 0), still)
      straight_arrow(edit pen, (95, -97), (30, -97), 10)
    }
    :graze => {
      model(edit pen, who, (-60, 0), still)
      plant(edit pen, 0)
      arrow(edit pen, (-28, -155), (10, -172), (42, -150), 7)
    }
    :stare => {
      model(edit pen, who, (-10, 0), Pose { is_nervous: true })
      arrow(edit pen, (22, -142), (95, -85), (26, -10), 9)
    }
    :flap => {
      model(edit pen, who, (0, 0), still)
      for x in [-58.0, 62.0] { straight_arrow(edit pen, (x, -130), (x, -62), 10) }
    }
    :bleat => {
      model(edit pen, who, (-30, 0), still)
      pen.place(
        Placement { at: (48, -112), scale: 1.5 },
        (edit air) => figures.bubble(edit air, ". . . ."),
      )
    }
    :butt => {
      model(edit pen, who, (-66, 0), still)
      model(edit pen, who + 9, (88, 0), still, true)
      for x in [-36.0, 56.0] { straight_arrow(edit pen, (10, -60), (x, -60), 9) }
    }
    :climb => {
      bench(edit pen)
      model(edit pen, who, (-90, 0), still)
      straight_arrow(edit pen, (-145, -110), (-145, -4), 13)
    }
    :stack => {
      for place in 0..3 {
        model(edit pen, who + place, (130 * F64(place - 1), 0), still)
      }

      straight_arrow(edit pen, (-110, -240), (150, -240), 19)
    }
  }
}

fn new_way(edit pen: Canvas, habit: Habit, beat: F64) {
  who = habit.step()
  pose = Pose { doing: Habits.of(each => each == habit), beat }
  match habit {
    :eat_form => {
      model(edit pen, who, (-20, 0), Pose { ..pose, bites: 1 })
      arrow(edit pen, (50, -50), (125, -110), (44, -146), 11)
    }
    :graze => {
      model(edit pen, who, (-60, 0), pose)
      plant(edit pen, 12)
      arrow(edit pen, (58, -150), (25, -195), (-26, -160), 9)
    }
    :stare => {
      model(edit pen, who, (-56, 0), pose)
      model(edit pen, who + 9, (78, 0), pose, true)
      for x in [-26.0, 48.0] { straight_arrow(edit pen, (11, -151), (x, -151), 8) }
    }
    :flap => {
      model(edit pen, who, (0, 0), pose)
      for side in [-1.0, 1.0] {
        arrow(edit pen, (50 * side, -56), (112 * side, -80), (88 * side, -152), 10)
      }
    }
    :bleat => {
      model(edit pen, who, (-50, 0), pose)
      pen.place(
        Placement { at: (58, -112), scale: 1.6 },
        (edit air) => figures.bubble(edit air, "Maa"),
      )
      arrow(edit pen, (-12, -125), (20, -70), (92, -88), 9)
    }
    :butt => {
      model(edit pen, who, (-77, 0), pose)
      model(edit pen, who + 9, (77, 0), pose, true)
      for side in [-1.0, 1.0] {
        arrow(edit pen, (100 * side, -125), (80 * side, -172), (26 * side, -170), 9)
      }
    }
    :climb => {
      bench(edit pen)
      model(edit pen, who, (55, -68), pose)
      arrow(edit pen, (-140, -6), (-125, -190), (10, -115), 15)
    }
    :stack => {
      for level in reverse 0..3 {
        stance: figures.Stance = if level == 0 { :walking } else { :riding }
        model(edit pen, who + level, (0, -figures.storey * F64(level)), Pose { stance, beat })
      }

      arrow(edit pen, (-150, -10), (-190, -170), (-48, -170), 19)
      arrow(edit pen, (160, -10), (220, -260), (52, -260), 19)
    }
  }
}
