import ./sky { Declination, Position, Radius, RightAscension }

// Returns the face that a position is filed in, and then its quarter at each level.
fn path_to(position: Position, levels: Int) -> List<Int> {
  point = position.point()
  var path: List<Int> = [face_of(point)], triangle = Triangle.face(face_of(point))
  for _ in 0..levels {
    quarter = triangle.quarter_of(point)
    triangle = triangle.quarter(quarter)
    expect [triangle.a, triangle.b, triangle.c].all(side => side.height(point) >= 0)
    path.push(quarter)
  }

  path
}

fn path(ra: RightAscension, dec: Declination) -> List<Int> { path_to(Position { ra, dec }, 3) }

test path {
  45, 35   => [0, 3, 3, 3]  // the middle of a face
  225, -35 => [6, 3, 3, 3]
  0, 90    => [0, 2, 2, 2]  // Four faces meet at a pole.
  123, 90  => [0, 2, 2, 2]
  321, -90 => [4, 2, 2, 2]
  0, 0     => [0, 0, 0, 0]
  180, 0   => [1, 0, 0, 0]
  270, 0   => [3, 1, 1, 1]
  45, 0    => [0, 0, 1, 1]  // Six quarters meet halfway along a side.
}

test "a point stays inside its triangle down to the deepest one" (position: Position) {
  expect path_to(position, deepest).size == deepest + 1
}

// Counts the triangles at this depth that a search of the circle would look into.
fn count_reached(triangle: Triangle, circle: Circle, depth: Int) -> Int {
  if triangle.misses_by_rough_test(circle) { return 0 }
  if triangle.depth == depth { return 1 }

  var count = 0
  for quarter in 0..4 {
    count += count_reached(triangle.quarter(quarter), circle, depth)
  }

  count
}

fn reached(center: Position, radius: Radius, depth: Int) -> Int {
  var count = 0
  for face in 0..8 {
    count += count_reached(Triangle.face(face), Circle(center, radius), depth)
  }

  count
}

test "a point reaches just the triangles that touch it" {
  expect reached(Position { ra: 12, dec: 34 }, 0, deepest) == 1
  expect reached(Position { ra: 12, dec: 0 }, 0, deepest) == 2
  expect reached(Position { ra: 12, dec: -90 }, 0, deepest) == 4
  expect reached(Position { ra: 45, dec: 0 }, 0, deepest) == 6
}

test "a circle of one degree reaches only a few of 32,768 triangles" (center: Position) {
  expect 1 <= reached(center, 1, 6) <= 32
}
