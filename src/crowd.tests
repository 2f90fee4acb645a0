import ./lore { Look }

// Returns lore in which every `nth` applicant has these habits.
fn taught(held: [Habit], nth: Int) -> Lore {
  var known = Lore.new()
  looks = List.filled_by(size + 1, who => Look {
    at: hall.door,
    confidence: -who,
    doing: Habits.of(habit => who == lore.goats and held.has(habit)),
  })

  for habit in held {
    known.notice_goats(looks, habit, 0)
    for who in nth..=size by nth { known.glance(looks, who, habit, 1) }
  }

  known
}

test "nobody is lost or doubled, and only believers climb, graze or stack" {
  nth = each(1, 2, 7)
  known = taught([:climb, :graze, :stack], nth)
  var crowd = Crowd.new(random.new(nth)), bites = 0
  for tick in 0..400 {
    for (who, _) in crowd.advance(tick, known, hall.door) {
      expect known.knows(who, :graze)
      bites += 1
    }

    parties = crowd.parties()
    everyone = parties.flat_map(party => party.members.list())
    expect everyone.size == size and Set.of(everyone).size == size
    for party in parties {
      if party.at.height() > 0 { expect known.knows(party.members.walker(), :climb) }
      if party.members is :three(..) {
        expect party.members.list().all(who => known.knows(who, :stack))
      }
    }
  }

  expect bites > 0 and crowd.parties().any(party => party.at.height() > 0)
  if nth == 1 {
    expect crowd.parties().count(party => party.members is :three(..)) > 80
  }
}

test "the head of a queue ends up in another one" {
  var crowd = Crowd.new(random.new(1))
  head = crowd.queues[0].parties[0].members
  for tick in 0..700 { _ = crowd.advance(tick, Lore.new(), hall.door) }
  expect crowd.queues[7].parties.any(party => party.members == head and party.errand is :queueing)
}
