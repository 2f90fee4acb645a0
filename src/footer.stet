// The strip under the hall: the latest line of the minutes, and how normal the manager finds
// everyone.
import ./borrower { Borrower }
import ./canvas { Canvas, Placement }
import ./census { Census }
import ./clock
import ./day { Day }
import ./habits
import ./ink
import ./lettering
import ./minutes

const top = 953.0
const height = 116.0
const bar_count = 30

// The gauge points at `who`.
pub fn draw(edit pen: Canvas, day: Day, who: Borrower) {
  pen.place(Placement { at: (273, top) }, (edit box) => notice(edit box, day))
  pen.place(Placement { at: (1167, top) }, (edit box) => gauge(edit box, day.census, who))
}

fn blank_box(edit pen: Canvas, width: F64) {
  pen.rectangle((0, 0), (width, height), ink.navy, 12)
  pen.rectangle((2.5, 2.5), (width - 5, height - 5), ink.white, 9.5)
}

fn notice(edit pen: Canvas, day: Day) {
  blank_box(edit pen, 882)
  latest = minutes.entries(day).last() else panic("the minutes always have an opening line")
  pen.rectangle(
    (10, 10),
    (140, height - 20),
    if latest.is_amendment { ink.red } else { ink.navy },
    6,
  )
  lettering.write(edit pen, clock.time_text(latest.tick), (80, 64), 28, ink.white, :center)
  lettering.write(
    edit pen,
    if latest.is_amendment { "Amendment" } else { "Notice" },
    (80, 90),
    12,
    ink.white,
    :center,
  )

  lines = lettering.wrap(latest.text, 21, 690)
  for i, line in lines {
    lettering.write(edit pen, line, (172, 86 - 18 * F64(lines.size) + 36 * F64(i)), 21, ink.navy)
  }
}

// Returns the bar of the gauge that each borrower is in. The first bar has just those who would be
// approved now, and each bar after it is a tenth of a whole habit's squared distance farther off.
fn bars(census: Census) -> List<Int> {
  scores = census.borrowers.map(conduct => census.oddness(conduct))
  least = scores.min() else return []
  whole_habit = census.borrowers.size * census.borrowers.size
  scores.map(score => min((10 * (score - least)).ceil_div(whole_habit), bar_count - 1))
}

fn gauge(edit pen: Canvas, census: Census, who: Borrower) {
  blank_box(edit pen, 480)
  positions = bars(census)
  for bar in 0..bar_count {
    tall = 2.8 * F64(positions.count(position => position == bar)).sqrt()
    pen.rectangle(
      (20 + 14.7 * F64(bar), 86 - tall),
      (12, tall),
      if bar == 0 { ink.green } else { ink.slate },
    )
  }

  pen.line([(18, 87), (462, 87)], 2, ink.navy)
  lettering.write(edit pen, "Normal", (18, 106), 11, ink.green)
  lettering.write(edit pen, "The view of the manager", (240, 106), 11, ink.slate, :center)
  lettering.write(edit pen, "Irregular", (462, 106), 11, ink.navy, :right)

  bar = positions[who]
  x = 26 + 14.7 * F64(bar)
  ink.straight_arrow(edit pen, (x, 11), (x, 39), 8)
  if bar < bar_count / 2 {
    lettering.write(edit pen, borrower.name(who), (x + 18, 26), 13, ink.red)
  } else {
    lettering.write(edit pen, borrower.name(who), (x - 18, 26), 13, ink.red, :right)
  }
}

test "the gauge's first bar is just those whom the manager would approve" (census: Census) {
  expect bars(census).map(bar => bar == 0) == census.approvals()
}

test "every incident fits on two lines" {
  expect lettering.wrap(minutes.incident(each(habits.Habit.all)), 21, 690).size <= 2
}
