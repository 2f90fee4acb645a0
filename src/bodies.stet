// Where each borrower is in the picture: how they stand or ride, and how much room they take up.
import ./borrower { Borrower }
import ./canvas { Circle, Placement, Xy }
import ./ceremony
import ./crowd { Party }
import ./day { Day }
import ./figures { Pose }
import ./hall { Point }
import ./layout { Area }
import ./lore
import ./raincoat
import ./scenery { standing_at }

// The goats are drawn a little larger than life, so that they can be found.
pub const goats_scale = 1.25

// A figure's measures, in the centimetres that it's drawn in. All are taken from its face.
data Build {
  head_radius: F64,  // A circle this large goes around the whole head.
  reach: F64,        // A flapping sleeve goes no farther than this to either side.
  width: F64,        // The head and the body fit in a box that's this wide,
  above: F64,        // and that goes this far up
  below: F64,        // and this far down.
}

const goats_build = Build { head_radius: 56, reach: 125, width: 130, above: 55, below: 240 }
const applicant_build = Build { head_radius: 33, reach: 70, width: 84, above: 42, below: 148 }

// How far the middle of a body is above its feet, in the hall's centimetres.
const goats_middle = 180.0
const applicant_middle = 85.0

// The box that holds an applicant in any pose, with their form and their bubble. Its middle is this
// far above their feet.
const extent_size: Xy = (220, 236)
const extent_middle = 108.0

// A borrower as they're drawn on the card. `scale` takes their measures to the card's.
pub data Body { who: Borrower, face: Xy, extent_center: Xy, scale: F64, faces_left: Bool }

// Finds a borrower in the ordinary view. `Camera.body_of` finds them in a close-up.
pub fn Body.new(day: Day, who: Borrower) -> Body {
  claim result.who == who

  (trunk, face) = if who == lore.goats {
    (goats_body(day), raincoat.face_at(goats_pose(day)))
  } else {
    (party, level) = day.crowd.find(who)
    (seat_at(party, level), figures.face_at(applicant_pose(day, party, level, who)))
  }

  foot = footing(day.looks[who].at)
  Body {
    who,
    face: foot.locate(trunk.locate(face)),
    extent_center: point_on(day, who, extent_middle),
    scale: foot.scale * trunk.scale,
    faces_left: trunk.is_mirrored,
  }
}

fn Body.build(self) -> Build {
  if @who == lore.goats { goats_build } else { applicant_build }
}

pub fn Body.head(self) -> Circle {
  Circle { center: @face, radius: @build().head_radius * @scale }
}

// Returns the ring that picks an applicant out in a close-up. Nobody needs one to find the goats.
pub fn Body.ring(self) -> Circle? {
  if @who == lore.goats { none } else { @head() }
}

pub fn Body.reach(self) -> F64 { @build().reach * @scale }

// Returns the area that has to be left clear for the head and the body to be seen.
pub fn Body.area(self) -> Area {
  Build { width, above, below, .. } = @build()
  center = (@face.0, @face.1 + (below - above) * @scale / 2)
  Area.around(center, (width * @scale, (above + below) * @scale))
}

// Returns an area that holds the whole of an applicant, whatever they're doing.
pub fn Body.extent(self) -> Area {
  Area.around(@extent_center, (extent_size.0 * @scale, extent_size.1 * @scale))
}

// Returns the place in the ordinary view that's this far up a borrower, who may be standing on the
// furniture, riding in a three or on the roof of their house.
pub fn point_on(day: Day, who: Int, height: F64) -> Xy {
  at = day.looks[who].at
  lift = if who == lore.goats {
    ceremony.goats_height(day)
  } else {
    (_, level) = day.crowd.find(who)
    figures.storey * F64(level)
  }

  scenery.above(at, F64(at.height()) + lift + height)
}

pub fn middle_of(day: Day, who: Borrower) -> Xy {
  point_on(day, who, if who == lore.goats { goats_middle } else { applicant_middle })
}

// Returns where to draw someone who stands here, on the furniture if there is any.
pub fn footing(at: Point) -> Placement {
  Placement { ..standing_at(at), at: scenery.above(at, F64(at.height())) }
}

pub fn applicant_pose(day: Day, party: Party, level: Int, who: crowd.Number) -> Pose {
  Pose {
    doing: day.looks[who].doing,
    stance: if level > 0 { :riding } else if party.is_walking { :walking } else { :standing },
    beat: F64(day.tick + 3 * who),
    bites: day.manner(who).bites,
    is_steady: party.members is :three(..),
    is_nervous: day.census.borrowers[who].size() == 0,
  }
}

pub fn seat_at(party: Party, level: Int) -> Placement {
  Placement { at: (0, -figures.storey * F64(level)), is_mirrored: party.faces_left }
}

pub fn goats_pose(day: Day) -> Pose {
  Pose {
    doing: day.looks[lore.goats].doing,
    stance: if day.goats.route.is_empty() { :standing } else { :walking },
    beat: F64(day.tick),
    bites: day.goats.bites,
  }
}

pub fn goats_body(day: Day) -> Placement {
  Placement {
    at: (0, -ceremony.goats_height(day)),
    is_mirrored: day.goats.faces_left,
    scale: goats_scale,
  }
}
