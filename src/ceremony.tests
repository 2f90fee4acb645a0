fn drawn(draw: fn(edit Canvas)) -> List<u8> {
  var pen = Canvas.new(192, 108, 0.1)
  draw(edit pen)
  pen.ppm()
}

test "keys go to the approved, and the house only to approved goats" {
  (seed, is_approved) = each((3, true), (11, false))
  day = Day.until(u64(seed), clock.last)
  blank = drawn((edit _) => {})
  expect day.verdict() == is_approved
  expect (drawn((edit pen) => house(edit pen, day)) != blank) == is_approved
  expect has_plant_been_taken(day) != is_approved
  expect day.goats.at == if is_approved { hall.house_spot } else { hall.exit_spot }

  approvals = day.approvals else panic("the manager hasn't decided")
  for party in day.crowd.parties() {
    picture = drawn((edit pen) => {
      pen.place(Placement { at: (900, 900) }, (edit foot) => keys(edit foot, day, party))
    })

    expect (picture != blank) == party.members.list().any(who => approvals[who])
  }
}

test "nothing is given away before closing time" {
  day = Day.until(3, clock.closing - 1)
  expect drawn((edit _) => {}) == drawn((edit pen) => {
    stamp(edit pen, day)
    house(edit pen, day)
    draw_on_floor(edit pen, day)
  })
}
