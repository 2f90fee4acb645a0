import ./lore
import ./reading { area_of, frame_following, frame_of, says }

// Whether the notice has this time, heading and text, on one line or two.
fn is_posted(frame: Canvas, time: Str, heading: Str, text: Str) -> Bool {
  lines = lettering.wrap(text, 21, 690)
  baselines: List<F64> = if lines.size == 1 { [1021] } else { [1003, 1039] }
  says(frame, time, (353, 1017), 28, ink.white)
    and says(frame, heading, (353, 1043), 12, ink.white)
    and lines.size <= 2
    and List
      .filled_by(lines.size, i => i)
      .all(i => says(frame, lines[i], (445, baselines[i]), 21, ink.navy, :left))
}

test "the notice shows each line of the minutes as it's written" {
  set_time_limit(120s)
  var day = Day.new(each(3, 11)), posted = 0
  while day.tick < clock.last {
    news = minutes.entries(day).filter(entry => entry.tick == day.tick)
    if news.last() is some(entry) {
      heading = if entry.text.contains("is amended") { "Amendment" } else { "Notice" }
      expect is_posted(frame_of(day), clock.time_text(day.tick), heading, entry.text)
      posted += 1
    }

    day.advance()
  }

  expect posted >= 19
}

// Returns each bar of the gauge that has the red arrow over it.
fn bars_pointed_at(frame: Canvas) -> List<Int> {
  List.filled_by(bar_count, bar => bar).filter(bar => {
    [968.0, 985.0].all(y => frame.color_at((1193 + 14.7 * F64(bar), y)) == ink.red)
  })
}

test "the gauge puts the gentleman in the green bar just when he's approved" {
  (seed, is_approved) = each((3, true), (11, false))
  day = Day.until(u64(seed), clock.closing)
  frame = frame_of(day)
  approvals = day.approvals else panic("the manager hasn't decided")

  // The first bar is 12 pixels wide, and its height goes by the square root of those in it.
  tall = F64(area_of(frame, ink.green, (1193, 960), (1, 79)))
  expect tall.is_near(2.8 * F64(approvals.count(each => each)).sqrt(), 1)
  expect area_of(frame, ink.green, (1200, 960), (440, 79)) == 0

  pointed = bars_pointed_at(frame)
  expect pointed == [bars(day.census)[lore.goats]] and (pointed == [0]) == is_approved
}

// On day 11, applicant 58 is approved and 35 is far from average. The goats are in between.
test "the gauge points at the followed borrower by name, and the notice doesn't change" {
  set_time_limit(120s)
  (who, name, is_approved) =
    each((0, "The gentleman", false), (58, "Applicant 58", true), (35, "Applicant 35", false))
  day = Day.until(11, clock.closing)
  frame = frame_following(day, who)
  pointed = bars_pointed_at(frame)
  expect pointed == [bars(day.census)[who]] and (pointed == [0]) == is_approved
  x = 1193 + 14.7 * F64(pointed[0])
  expect says(frame, name, (x + 18, 979), 13, ink.red, :left)
    or says(frame, name, (x - 18, 979), 13, ink.red, :right)

  usual = frame_of(day)
  expect reading.points_in((273, 953), (882, 116))
    .all(at => frame.color_at(at) == usual.color_at(at))
}
