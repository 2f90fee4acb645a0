// The floor plan, in centimetres. x runs from left to right, and y from the back wall to the door.
//
// A carpeted aisle runs down the middle. On each side of it are five rows. From back to front, a
// row has a line of furniture and columns, a queue, a lane to walk in, and some potted plants.

pub const width = 4400
pub const depth = 2900
pub const aisle_x = width / 2
pub const row_count = 5
pub const column_radius = 70
const plant_setback = 50

pub type X = Int where 0 <= it <= width
pub type Y = Int where 0 <= it <= depth
pub data Point { x: X, y: Y }

pub table Side | sign: Int {
  left         | -1
  right        | 1
}

pub table Piece | height: Int {
  bench         | 50
  sofa          | 60
  desk          | 85
}

pub data Furniture { piece: Piece, center: Point, half_length: Int }

pub const furniture_half_depth = 40

pub fn furniture_y(row: Int) -> Y { 640 + 470 * row }
pub fn queue_y(row: Int) -> Y { furniture_y(row) + 105 }
pub fn lane_y(row: Int) -> Y { furniture_y(row) + 235 }

// Returns the point that's `offset` from the middle of the aisle, on this side.
pub fn Side.point(self, offset: Int, y: Y) -> Point { Point { x: aisle_x + @sign * offset, y } }

// The columns are staggered, so that none stands directly in front of another.
fn column_offset(row: Int) -> Int {
  if row % 2 == 0 { 1420 } else { 860 }
}

fn for_each_row<T>(items: fn(Side, Int) -> List<T>) -> List<T> {
  var all = List<T>()
  for row in 0..row_count {
    for side in Side.all { all.append(items(side, row)) }
  }

  all
}

fn row_furniture(side: Side, row: Int) -> List<Furniture> {
  column = column_offset(row)
  middle = if row % 2 == 0 { 850 } else { 1450 }
  edges = [330, min(column, middle), max(column, middle), 1960]
  List.filled_by(3, i => {
    from = edges[i] + if edges[i] == column { 100 } else { 15 }
    to = edges[i + 1] - if edges[i + 1] == column { 100 } else { 15 }
    Furniture {
      piece: Piece.all[(row + i) % 3],
      center: side.point((from + to) / 2, furniture_y(row)),
      half_length: (to - from) / 2,
    }
  })
}

fn row_plants(side: Side, row: Int) -> List<Point> {
  offsets = if row % 2 == 0 { [520, 1720] } else { [380, 1180] }
  offsets.map(offset => side.point(offset, lane_y(row) + plant_setback))
}

pub const columns: List<Point> =
  for_each_row((side, row) => [side.point(column_offset(row), furniture_y(row))])

pub const furniture: List<Furniture> = for_each_row(row_furniture)
pub const plants: List<Point> = for_each_row(row_plants)
pub const door = Point { x: aisle_x, y: depth }
pub const interview_spot = Point { x: aisle_x, y: 620 }
pub const house_spot = Point { x: aisle_x, y: 1750 }
pub const exit_spot = Point { x: aisle_x, y: 2820 }

// Returns the place in the lane from which a plant can be eaten.
pub fn grazing_spot(plant: Int) -> Point {
  pot = plants[plant]
  Point { x: pot.x + if pot.x < aisle_x { 75 } else { -75 }, y: pot.y - plant_setback }
}

pub fn Point.squared_distance(self, other: Point) -> Int {
  (@x - other.x) * (@x - other.x) + (@y - other.y) * (@y - other.y)
}

pub fn Point.distance(self, other: Point) -> Int { @squared_distance(other).isqrt() }

// Returns the height of the furniture here, or 0 on the floor.
pub fn Point.height(self) -> Int {
  under = furniture.first_where(item => {
    (@x - item.center.x).abs() <= item.half_length
      and (@y - item.center.y).abs() <= furniture_half_depth
  })

  under?.piece.height else 0
}

// Returns the point that's `length` from here in the direction of `goal`, or the goal if it's
// nearer.
fn Point.toward(self, goal: Point, length: Int) -> Point {
  distance = @distance(goal)
  if distance <= length { return goal }
  Point { x: @x + (goal.x - @x) * length / distance, y: @y + (goal.y - @y) * length / distance }
}

// Takes one step toward a goal, going around any column that's in the way.
pub fn Point.step(self, goal: Point, pace: Int) -> Point {
  next = @toward(goal, pace)
  clearance = column_radius + 15
  column = columns.first_where(center => center.distance(next) < clearance) else return next

  // Follow the column's edge, in whichever direction leads toward the goal.
  (out_x, out_y) = (@x - column.x, @y - column.y)
  turn = if out_x * (goal.y - @y) - out_y * (goal.x - @x) >= 0 { 1 } else { -1 }
  radius = @distance(column)
  Point { x: @x - turn * out_y * pace / radius, y: @y + turn * out_x * pace / radius }
}
