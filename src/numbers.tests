import ./clock
import ./day { Day }
import ./following { arrows_due, is_readable, labels_for }
import ./labels { check_labels }
import ./reading { frame_following, says, stands }

pub fn check_numbers(day: Day, who: Int) {
  (frame, labels, due) = (frame_following(day, who), labels_for(day, who), arrows_due(day, who))
  (view, all) = (Camera.on(day, who), stands(day))
  expect is_readable(frame, labels.own) and labels.numbers.size == due.size
  for i, (teacher, learner, step) in due {
    Number { area, anchor, .. } = labels.numbers[i]
    (x, y) = area.center()
    expect says(frame, "{step}", (x, y + 9), 18, ink.white)
    expect frame.color_at((x - 12, y)) == ink.red

    // It's tied to a place between the two, and isn't far from there.
    (from, to) = (view.show(all[teacher].feet).0, view.show(all[learner].feet).0)
    arrow = annotations.arrows(day, who)[i]
    if annotations.arrows(day, none).has(arrow) {
      expect min(from, to) - 1 < anchor.0 < max(from, to) + 1
    } else {
      // It's been turned aside by the ring, and is straight.
      expect canvas.distance(anchor, view.show(canvas.between(arrow.from, arrow.to, 0.5))) < 1
    }

    expect (x - anchor.0).hypot(y - anchor.1) < 200
  }
}

// The goats teach a crowd, 241 learns two steps from them at once, and 264 passes on the threes.
test "each arrow's number can be read, however many there are" {
  set_time_limit(120s)
  (seed, tick, who) = each((3, 480, 0), (11, 476, 241), (11, 476, 0), (3, 337, 264), (3, 740, 264))
  day = Day.until(u64(seed), tick)
  expect arrows_due(day, who).size >= 2
  check_numbers(day, who)
}

test "the numbers can be read for either party to the latest glance" (seed: u64, tick: clock.Tick) {
  set_time_limit(120s)
  day = Day.until(seed, max(tick, 100))
  (learner, habit) = day.lore.origins.keys().last() else panic("the form is eaten by now")
  check_numbers(day, learner)
  if day.lore.origin(learner, habit)?.sighting is some(seen) { check_numbers(day, seen.teacher) }
}

// In a search of 4,000 bold days, no bold applicant had more arrows at once than this one.
test "each number can be read while a whole crowd copies a bold applicant" {
  set_time_limit(120s)
  day = Day.until(200_442, 417, 175)
  expect arrows_due(day, 175).size == 28
  check_numbers(day, 175)
  for who in 0..=270 { _ = check_labels(day, who) }
}
