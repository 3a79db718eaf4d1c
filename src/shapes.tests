import math { tau }

type Small = Int where -6 <= it <= 6

fn polygon_of(corners: [(Int, Int)]) -> Shape? { polygon(corners.map(((x, y)) => Spot { x, y })) }

test "a circle holds the points within its radius" {
  disc = circle(Spot { x: 10, y: 20 }, 5)
  expect disc.bounds == Bounds { left: 5, top: 15, right: 15, bottom: 25 }
  expect disc.contains(vec2(10.0, 20.0))
  expect disc.contains(vec2(12.9, 23.9))
  expect not disc.contains(vec2(13.0, 24.0))  // This is on the edge.
  expect not disc.contains(vec2(13.1, 24.1))
}

test "a polygon leaves out its notch, whichever way round it's drawn" {
  corners: List<(Int, Int)> = [(0, 0), (5, 6), (10, 0), (10, 10), (0, 10)]
  notched = polygon_of(if each(false, true) { corners.reversed() } else { corners })
    else panic("it has an area")
  expect notched.bounds == Bounds { left: 0, top: 0, right: 10, bottom: 10 }
  expect notched.contains(vec2(1.0, 3.0))
  expect notched.contains(vec2(9.0, 3.0))
  expect notched.contains(vec2(2.0, 6.0))  // This is level with a corner.
  expect not notched.contains(vec2(5.0, 3.0))
}

test "corners that enclose nothing aren't a polygon" {
  expect polygon_of([]) is none
  expect polygon_of([(0, 0), (4, 4)]) is none
  expect polygon_of([(1, 1), (1, 1), (1, 1)]) is none
  expect polygon_of([(0, 0), (0, 0), (2, 1), (6, 3)]) is none
  expect rectangle(Spot { x: 3, y: 0 }, Spot { x: 3, y: 9 }) is none
}

test "two triangles that share a side leave no gap and don't overlap" {
  upper = polygon_of([(0, 0), (7, 0), (7, 3)]) else panic("it has an area")
  lower = polygon_of([(0, 0), (7, 3), (0, 3)]) else panic("it has an area")
  along = F64(each(0..100)) / 100.0
  point = vec2(7.0 * along, 3.0 * along)
  expect upper.contains(point) != lower.contains(point)
}

type Stride = Int where 1 <= it <= 30_000

// Four triangles, of any sizes, fill the corners between two lines that cross at `hub`. So each
// meets its neighbors along just a part of its side.
test "polygons that meet along any part of a line leave no gap and don't overlap" (
  hub: (i16, i16),
  lines: [(Small, Small); 2],
  strides: [(Stride, Stride); 4],
) {
  rays = [lines[0], lines[1], (-lines[0].0, -lines[0].1), (-lines[1].0, -lines[1].1)]
  (x, y) = (Int(hub.0) * each(0, 1, 24), Int(hub.1) * each(0, 1, 24))
  var triangles = List<Shape>()
  for i, (first, second) in strides {
    (from, to) = (rays[i], rays[(i + 1) % 4])
    ends = [(x + from.0 * first, y + from.1 * first), (x + to.0 * second, y + to.1 * second)]
    triangles.push(polygon_of([(x, y), ends[0], ends[1]]) else return)
  }

  for (across, down) in rays {
    for step in 0..49 {
      point = vec2(F64(x), F64(y)) + vec2(F64(across), F64(down)) * (F64(step) / 49.0)
      expect triangles.count(triangle => triangle.contains(point)) == 1
    }
  }
}

test "the largest polygons, whose sides are rounded the most, meet with no gap or overlap" {
  start = (-999_999, -777_777)
  end = (999_999, 777_777)
  split = each(-110_001, 12_345, 100_003)
  joint = (9 * split, 7 * split)
  triangles = [
    [start, end, (999_999, 0)],
    [start, joint, (0, 999_999)],
    [joint, end, (0, 999_999)],
  ].map(corners => polygon_of(corners) else panic("it has an area"))
  for step in -996..997 {
    point = vec2(F64(end.0), F64(end.1)) * (F64(step) / 997.0)
    expect triangles.count(triangle => triangle.contains(point)) == 1
  }
}

// Every edge passes through the hub, and the shapes cover all that's around it.
test "circles that meet at one point leave no gap, alone or with a polygon" (
  hub: (i16, i16),
  unit: Stride,
) {
  (x, y) = (Int(hub.0), Int(hub.1))
  flip = unit * each(1, -1)
  spots = [(3, 4), (3, -4), (-5, 0), (0, 9), (0, -9)].map(((across, down)) => {
    Spot { x: x + across * flip, y: y + down * flip }
  })

  third = each(circle(spots[2], 5 * unit), polygon(copy spots[2..]) else panic("it has an area"))
  cover = [circle(spots[0], 5 * unit), circle(spots[1], 5 * unit), third]
  for radius in [0.0, 1e-15, 1e-13, 1e-11, 1e-9] {
    for i in 0..20 {
      point = vec2(F64(x), F64(y)) + vec2(F64(i).cos(), F64(i).sin()) * radius
      expect cover.any(shape => shape.contains(point))
    }
  }
}

// A side is at most 12 across and 12 down, so none passes through a point at these fractions.
const off_every_side = vec2(0.5 + 1.0 / 1024.0, 0.5 + 25.0 / 1024.0)

fn check_triangle(corners: [(Small, Small); 3]) {
  triangle = polygon(corners.map(((x, y)) => Spot { x, y })) else return
  points = corners.map(((x, y)) => vec2(F64(x), F64(y)))
  for x in -7..7 {
    for y in -7..7 {
      point = vec2(F64(x), F64(y)) + off_every_side
      turns = [0, 1, 2].count(i => (points[(i + 1) % 3] - points[i]).cross(point - points[i]) > 0.0)
      expect triangle.contains(point) == (turns is 0 | 3)
    }
  }
}

test "a triangle holds the points that are on the same side of all its sides" (
  corners: [(Small, Small); 3],
) {
  check_triangle(corners)
}

test "a steep, thin triangle holds the points that are on the same side of all its sides" {
  check_triangle([(0, 0), (1, 1), (0, -6)])
}

test "a star that's drawn in one stroke has a hole in its middle" {
  star = polygon_of([(0, -10), (6, 8), (-10, -3), (10, -3), (-6, 8)]) else panic("it has an area")
  expect star.contains(vec2(0.0, -6.0))
  expect star.contains(vec2(7.0, -2.0))
  expect not star.contains(vec2(0.0, 0.0))
}

// Adds up the angle that each side takes up, as seen from the point.
fn turns_around(corners: [Point], point: Point) -> Int {
  var angle = 0.0
  for i, corner in corners {
    (from, to) = (corner - point, corners[(i + 1) % corners.size] - point)
    angle += from.cross(to).atan2(from.dot(to))
  }

  (angle / tau).round().to_int() else panic("the angles are finite")
}

fn check_even_odd(corners: [(Small, Small)]) {
  shape = polygon(corners.map(((x, y)) => Spot { x, y })) else return
  points = corners.map(((x, y)) => vec2(F64(x), F64(y)))
  for x in -7..7 {
    for y in -7..7 {
      point = vec2(F64(x), F64(y)) + off_every_side
      expect shape.contains(point) == (turns_around(points, point) % 2 != 0)
    }
  }
}

test "a polygon holds the points that it goes around an odd number of times" (
  corners: List<(Small, Small)>,
) {
  check_even_odd(corners)
}

test "a polygon that coils around its middle three times is filled by the even-odd rule" {
  outer: List<(Small, Small)> = [(-6, -6), (6, -6), (6, 6), (-6, 6)]
  middle: List<(Small, Small)> = [(-4, -4), (4, -4), (4, 4), (-4, 4)]
  inner: List<(Small, Small)> = [(-2, -2), (2, -2), (2, 2), (-2, 2)]
  check_even_odd(outer + middle + inner)
}

test "the distance to an outline is to its nearest side, corner or arc" {
  square = polygon_of([(0, 0), (10, 0), (10, 0), (10, 10), (0, 10)]) else panic("it has an area")
  expect square.edge_distance(vec2(2.0, 5.0)) == 2.0
  expect square.edge_distance(vec2(5.0, -3.0)) == 3.0
  expect square.edge_distance(vec2(13.0, 14.0)) == 5.0

  disc = circle(Spot { x: 0, y: 0 }, 7)
  expect disc.edge_distance(vec2(3.0, 4.0)) == 2.0
  expect disc.edge_distance(vec2(6.0, 8.0)) == 3.0
}

test "a distance is exact if it's within what's enough, and otherwise is never too long" (
  corners: List<(Small, Small)>,
  at: (Small, Small),
) {
  spots = corners.map(((x, y)) => Spot { x, y })
  shape = each(polygon(spots), circle(Spot { x: 2, y: -1 }, 3)) else return
  point = vec2(F64(at.0), F64(at.1)) * 2.0 + off_every_side
  enough = each(0.0, 1.0, 5.0)
  (quick, exact) = (shape.edge_distance(point, enough), shape.edge_distance(point))
  expect quick == exact or enough < quick <= exact + 1e-12
}
