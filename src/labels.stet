// Shares out a close-up's window among its tags, its stamp and its numbers.
import ./annotations { Arrow }
import ./bodies { Body }
import ./borrower { Borrower }
import ./camera { Camera }
import ./canvas { Xy }
import ./caption
import ./day { Day }
import ./habits { Habit }
import ./layout { Area }
import ./lore
import ./numbers { Number }
import ./stamps
import ./tags { Tag }

// Each list is in the order that it's drawn.
pub data Labels { own: Tag, stamp: Xy, teachers: List<Tag>, numbers: List<Number> }

// Gives each label in turn the best place that's left. The order of what's taken matters, since it
// settles a tie between two places.
pub fn Labels.new(day: Day, view: Camera, who: Borrower) -> Labels {
  claim result.own.who == who
  claim every tag in result.teachers { has_just_taught(day, tag.who, who) }
  claim every arrow in annotations.arrows(day, who) {
    if arrow.learner == who {
      any tag in result.teachers { tag.who == arrow.teacher }
    }
  }

  arrows = annotations.arrows(day, who)
  followed = view.body_of(day, who)
  teachers = teachers_of(who, arrows).map(teacher => view.body_of(day, teacher))
  subjects = arrows.map(arrow => numbers.arrowhead(view, arrow))
    + [followed.area()]
    + teachers.map(teacher => teacher.area())

  own = Tag(followed, fixtures(day, stamps.usual_center(view)) + subjects)
  stamp = stamps.center(day, view, own, teachers, arrows)
  var taken = fixtures(day, stamp) + subjects + [own.area, own.string_area()]
  teacher_tags = tag_teachers(day, view, who, teachers, edit taken)
  Labels { own, stamp, teachers: teacher_tags, numbers: number_arrows(view, arrows, taken) }
}

// Returns the areas of the caption, and of the stamp if it has landed.
pub fn fixtures(day: Day, stamp: Xy) -> List<Area> {
  if day.approvals is none { [caption.area] } else { [caption.area, stamps.area_at(stamp)] }
}

// A tag on the raincoat has the first choice of places and is drawn on top, so that no other covers
// its string.
fn tag_teachers(
  day: Day,
  view: Camera,
  followed: Borrower,
  teachers: [Body],
  edit taken: List<Area>,
) -> List<Tag> {
  claim are_tags_for(result, teachers)

  has_gentleman = teachers.any(teacher => teacher.who == lore.goats)
  if has_gentleman and Tag.on_raincoat(day, view, followed, taken) is some(tied) {
    taken.extend([tied.area, tied.steep_string_area()])
    hang_tags(teachers.filter(teacher => teacher.who != lore.goats), edit taken) + [tied]
  } else {
    hang_tags(teachers, edit taken)
  }
}

fn hang_tags(owners: [Body], edit taken: List<Area>) -> List<Tag> {
  claim are_tags_for(result, owners)

  var hung = List<Tag>()
  for owner in owners {
    tag = Tag(owner, taken)
    taken.push(tag.area)
    hung.push(tag)
  }

  hung
}

fn number_arrows(view: Camera, arrows: [Arrow], take taken: List<Area>) -> List<Number> {
  arrows.map(arrow => {
    number = Number(view, arrow, taken)
    taken.push(number.area)
    number
  })
}

// A teacher is listed once, however many steps they've just taught.
fn teachers_of(who: Borrower, arrows: [Arrow]) -> List<Int> {
  claim every teacher in result {
    any arrow in arrows { arrow.learner == who and arrow.teacher == teacher }
  }

  claim every arrow in arrows {
    if arrow.learner == who { result.has(arrow.teacher) }
  }

  var teachers = List<Int>()
  for arrow in arrows {
    if arrow.learner == who { teachers.push_unique(arrow.teacher) }
  }

  teachers
}

// Whether each of these borrowers has a tag, and nobody else has.
spec fn are_tags_for(hung: [Tag], owners: [Body]) -> Bool {
  (every owner in owners {
    any tag in hung { tag.who == owner.who }
  })
    and every tag in hung {
      any owner in owners { tag.who == owner.who }
    }
}

spec fn has_just_taught(day: Day, teacher: Int, learner: Int) -> Bool {
  any habit: Habit {
    day.lore.origin(learner, habit) is some(origin)
      and origin.sighting?.teacher == teacher
      and day.tick - origin.tick < 8
  }
}
