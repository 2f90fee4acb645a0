// Everything in the hall that changes or can be walked behind, drawn from the back to the front.
import ./annotations
import ./borrower { Borrower }
import ./canvas { Canvas, Placement }
import ./ceremony
import ./clock
import ./crowd { Party }
import ./day { Day }
import ./figures { Pose }
import ./hall { Furniture, Point }
import ./ink
import ./lore
import ./props
import ./raincoat
import ./scenery { standing_at }

// The goats are drawn a little larger than life, so that they can be found.
const goats_scale = 1.25

pub const ring_radius = 33.0

type Thing = furniture(Furniture) | column(Point) | plant(Int) | party(Party) | goats | house

// Returns each thing with its distance from the back wall.
fn things(day: Day) -> List<(Int, Thing)> {
  var all = List<(Int, Thing)>()

  // Furniture counts from its back edge, so that it's drawn before whoever stands on it.
  for item in hall.furniture {
    all.push((item.center.y - hall.furniture_half_depth - 1, :furniture(item)))
  }

  for column in hall.columns { all.push((column.y, :column(column))) }
  for number, plant in hall.plants { all.push((plant.y, :plant(number))) }
  for party in day.crowd.parties() { all.push((party.at.y, :party(party))) }

  // The goats are drawn in front of anyone who's on the same piece of furniture.
  goats_lead = hall.furniture_half_depth + 1
  all.push((day.goats.at.y + goats_lead, :goats))
  all.push((hall.house_spot.y + goats_lead + 1, :house))
  all
}

pub fn draw(edit pen: Canvas, day: Day, followed: Borrower? = none) {
  scenery.clock(edit pen, clock.minutes_since_midnight(day.tick))
  ceremony.manager(edit pen, day)
  ceremony.draw_on_floor(edit pen, day)
  annotations.draw_on_floor(edit pen, day)
  for (_, thing) in things(day).sorted_by(((depth, _)) => depth) {
    match thing {
      :furniture(item) => pen.place(standing_at(item.center), (edit foot) => {
        props.furniture(edit foot, item.piece, F64(item.half_length))
      })
      :column(at) => pen.place(standing_at(at), (edit foot) => props.column(edit foot))
      :plant(number) => pen.place(standing_at(hall.plants[number]), (edit foot) => {
        props.plant(edit foot, day.plant_bites[number])
      })
      :party(party) => draw_party(edit pen, day, party)
      :goats => draw_goats(edit pen, day)
      :house => ceremony.house(edit pen, day)
    }
  }

  annotations.draw_in_air(edit pen, day, followed)
}

// Returns where to draw someone who stands here, on the furniture if there is any.
fn footing(at: Point) -> Placement {
  Placement { ..standing_at(at), at: scenery.above(at, F64(at.height())) }
}

fn shadow(edit pen: Canvas, radius: F64) {
  pen.oval((0, 0), (radius, radius * 0.35), ink.navy.faded(0.16))
}

fn applicant_pose(day: Day, party: Party, level: Int, who: crowd.Number) -> Pose {
  Pose {
    doing: day.looks[who].doing,
    stance: if level > 0 { :riding } else if party.is_walking { :walking } else { :standing },
    beat: F64(day.tick + 3 * who),
    bites: day.manner(who).bites,
    is_steady: party.members is :three(..),
    is_nervous: day.census.borrowers[who].size() == 0,
  }
}

fn seat_at(party: Party, level: Int) -> Placement {
  Placement { at: (0, -figures.storey * F64(level)), is_mirrored: party.faces_left }
}

fn draw_party(edit pen: Canvas, day: Day, party: Party) {
  // Each figure is drawn doing what onlookers see that very applicant do.
  claim before figures.applicant(_, worn, shown) {
    any member in party.members.list() {
      member < day.looks.size
        and worn == figures.outfit(member)
        and shown.doing == day.looks[member].doing
    }
  }

  pen.place(footing(party.at), (edit foot) => {
    shadow(edit foot, 30)
    for level, who in reverse party.members.list() {
      (pose, seat) = (applicant_pose(day, party, level, who), seat_at(party, level))
      foot.place(seat, (edit hips) => figures.applicant(edit hips, figures.outfit(who), pose))
      if pose.doing.has(:bleat) {
        crown = Placement { at: (0, seat.at.1 - 172) }
        foot.place(crown, (edit air) => figures.bubble(edit air, "Maa"))
      }
    }

    ceremony.keys(edit foot, day, party)
  })
}

fn goats_pose(day: Day) -> Pose {
  Pose {
    doing: day.looks[lore.goats].doing,
    stance: if day.goats.route.is_empty() { :standing } else { :walking },
    beat: F64(day.tick),
    bites: day.goats.bites,
  }
}

fn goats_body(day: Day) -> Placement {
  Placement {
    at: (0, -ceremony.goats_height(day)),
    is_mirrored: day.goats.faces_left,
    scale: goats_scale,
  }
}

pub fn draw_goats(edit pen: Canvas, day: Day) {
  claim before raincoat.draw(_, shown) {
    not day.looks.is_empty() and shown.doing == day.looks[lore.goats].doing
  }

  pose = goats_pose(day)
  pen.place(footing(day.goats.at), (edit foot) => {
    shadow(edit foot, 70)
    foot.place(goats_body(day), (edit hooves) => {
      raincoat.draw(edit hooves, pose)
      if ceremony.has_plant_been_taken(day) {
        hooves.place(
          Placement { at: (-62, -80), scale: 0.8, turn: -0.3 },
          (edit sleeve) => props.plant(edit sleeve, 0),
        )
      }
    })

    if pose.doing.has(:bleat) {
      mouth = Placement { at: (0, -raincoat.height * goats_scale), scale: 2 }
      foot.place(mouth, (edit air) => figures.bubble(edit air, "Maa"))
    }
  })
}

// Returns the ring around a followed applicant's head, in the ordinary view. The goats have none.
pub fn ring_of(day: Day, followed: Borrower?) -> canvas.Circle? {
  who = try followed
  if who == lore.goats { return none }
  face = face_of(day, who)
  canvas.Circle { center: face.at, radius: ring_radius * face.scale }
}

// Returns where a borrower's face is drawn, how large, and whether it's turned to the left.
pub fn face_of(day: Day, who: Borrower) -> Placement {
  (body, face) = if who == lore.goats {
    (goats_body(day), raincoat.face_at(goats_pose(day)))
  } else {
    party = day.crowd.parties().first_where(each => each.members.list().has(who))
      else panic("every applicant is in a queue")
    level = day.crowd.level_of(who)
    (seat_at(party, level), figures.face_at(applicant_pose(day, party, level, who)))
  }

  foot = footing(day.looks[who].at)
  Placement { ..body, at: foot.locate(body.locate(face)), scale: foot.scale * body.scale }
}
