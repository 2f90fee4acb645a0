// Everything in the hall that changes or can be walked behind, drawn from the back to the front.
import ./annotations
import ./bodies { applicant_pose, footing, goats_body, goats_pose, goats_scale, seat_at }
import ./borrower { Borrower }
import ./canvas { Canvas, Placement }
import ./ceremony
import ./clock
import ./crowd { Party }
import ./day { Day }
import ./figures
import ./hall { Furniture, Point }
import ./ink
import ./lore
import ./props
import ./raincoat
import ./scenery { standing_at }

type Thing = furniture(Furniture) | column(Point) | plant(Int) | party(Party) | goats | house

// Returns each thing with its distance from the back wall.
fn things(day: Day) -> List<(Int, Thing)> {
  var all = List<(Int, Thing)>()

  // Furniture counts from its back edge, so that it's drawn before whoever stands on it.
  for item in hall.furniture {
    all.push((item.center.y - hall.furniture_half_depth - 1, :furniture(item)))
  }

  for column in hall.columns { all.push((column.y, :column(column))) }
  for number, plant in hall.plants { all.push((plant.y, :plant(number))) }
  for party in day.crowd.parties() { all.push((party.at.y, :party(party))) }

  // The goats are drawn in front of anyone who's on the same piece of furniture.
  goats_lead = hall.furniture_half_depth + 1
  all.push((day.goats.at.y + goats_lead, :goats))
  all.push((hall.house_spot.y + goats_lead + 1, :house))
  all
}

pub fn draw(edit pen: Canvas, day: Day, followed: Borrower? = none) {
  scenery.clock(edit pen, clock.minutes_since_midnight(day.tick))
  ceremony.manager(edit pen, day)
  ceremony.draw_on_floor(edit pen, day)
  annotations.draw_on_floor(edit pen, day)
  for (_, thing) in things(day).sorted_by(((depth, _)) => depth) {
    match thing {
      :furniture(item) => pen.place(standing_at(item.center), (edit foot) => {
        props.furniture(edit foot, item.piece, F64(item.half_length))
      })
      :column(at) => pen.place(standing_at(at), (edit foot) => props.column(edit foot))
      :plant(number) => pen.place(standing_at(hall.plants[number]), (edit foot) => {
        props.plant(edit foot, day.plant_bites[number])
      })
      :party(party) => draw_party(edit pen, day, party)
      :goats => draw_goats(edit pen, day)
      :house => ceremony.house(edit pen, day)
    }
  }

  annotations.draw_in_air(edit pen, day, followed)
}

fn shadow(edit pen: Canvas, radius: F64) {
  pen.oval((0, 0), (radius, radius * 0.35), ink.navy.faded(0.16))
}

fn draw_party(edit pen: Canvas, day: Day, party: Party) {
  // Each figure is drawn doing what onlookers see that very applicant do.
  claim before figures.applicant(_, worn, shown) {
    any member in party.members.list() {
      member < day.looks.size
        and worn == figures.outfit(member)
        and shown.doing == day.looks[member].doing
    }
  }

  pen.place(footing(party.at), (edit foot) => {
    shadow(edit foot, 30)
    for level, who in reverse party.members.list() {
      (pose, seat) = (applicant_pose(day, party, level, who), seat_at(party, level))
      foot.place(seat, (edit hips) => figures.applicant(edit hips, figures.outfit(who), pose))
      if pose.doing.has(:bleat) {
        crown = Placement { at: (0, seat.at.1 - 172) }
        foot.place(crown, (edit air) => figures.bubble(edit air, "Maa"))
      }
    }

    ceremony.keys(edit foot, day, party)
  })
}

pub fn draw_goats(edit pen: Canvas, day: Day) {
  claim before raincoat.draw(_, shown) {
    not day.looks.is_empty() and shown.doing == day.looks[lore.goats].doing
  }

  pose = goats_pose(day)
  pen.place(footing(day.goats.at), (edit foot) => {
    shadow(edit foot, 70)
    foot.place(goats_body(day), (edit hooves) => {
      raincoat.draw(edit hooves, pose)
      if ceremony.has_plant_been_taken(day) {
        hooves.place(
          Placement { at: (-62, -80), scale: 0.8, turn: -0.3 },
          (edit sleeve) => props.plant(edit sleeve, 0),
        )
      }
    })

    if pose.doing.has(:bleat) {
      mouth = Placement { at: (0, -raincoat.height * goats_scale), scale: 2 }
      foot.place(mouth, (edit air) => figures.bubble(edit air, "Maa"))
    }
  })
}
