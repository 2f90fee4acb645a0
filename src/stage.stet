// Everything in the hall that changes or can be walked behind, drawn from the back to the front.
import ./canvas { Canvas }
import ./clock
import ./day { Day }
import ./hall { Furniture, Point }
import ./props
import ./scenery { standing_at }

type Thing = furniture(Furniture) | column(Point) | plant(Int)

// Returns each thing with its distance from the back wall.
fn things() -> List<(Int, Thing)> {
  var all = List<(Int, Thing)>()

  // Furniture counts from its back edge, so that it's drawn before whoever stands on it.
  for item in hall.furniture {
    all.push((item.center.y - hall.furniture_half_depth - 1, :furniture(item)))
  }

  for column in hall.columns { all.push((column.y, :column(column))) }
  for number, plant in hall.plants { all.push((plant.y, :plant(number))) }
  all
}

pub fn draw(edit pen: Canvas, day: Day) {
  scenery.clock(edit pen, clock.minutes_since_midnight(day.tick))
  for (_, thing) in things().sorted_by(((depth, _)) => depth) {
    match thing {
      :furniture(item) => pen.place(standing_at(item.center), (edit foot) => {
        props.furniture(edit foot, item.piece, F64(item.half_length))
      })
      :column(at) => pen.place(standing_at(at), (edit foot) => props.column(edit foot))
      :plant(number) => pen.place(standing_at(hall.plants[number]), (edit foot) => {
        props.plant(edit foot, day.plant_bites[number])
      })
    }
  }
}
