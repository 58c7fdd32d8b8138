// Returns a point near the end of one axis.
fn near_axis(axis: Int, noise: F32, edit rng: random.Rng) -> Point {
  var at = origin
  for k in 0..dimensions { at[k] = noise * F32(rng.float() - 0.5) }
  at[axis] += 1.0
  Point { at, weight: 1.0 }
}

fn blobs(axes: [Int], noise: F32 = 0.05) -> List<Point> {
  var rng = random.new(7)
  axes.map(axis => near_axis(axis, noise, edit rng))
}

fn centers_of(points: [Point], max_centers: Int, tolerance: F64) -> List<Signature> {
  find_centers(points.size, i => points[i], max_centers, tolerance).centers
}

test "clustering finds the groups that are there, and no more" (groups: List<u8>) {
  axes = [0] + groups.first_items(60).map(group => Int(group % 6))
  points = blobs(axes)
  centers = centers_of(points, 10, 0.1)
  expect centers.size == Set.of(axes).size
  for i, a in points {
    for j, b in points {
      expect (nearest(centers, a.at) == nearest(centers, b.at)) == (axes[i] == axes[j])
    }
  }
}

test "clustering never has more centers than it's allowed" {
  expect centers_of(blobs([0, 1, 2, 3, 4]), 3, 0.0).size == 3
}

test "clustering is capped only if it needs more centers than it's allowed" {
  (points, most) = (blobs([0, 1, 2, 0]), each(1..=4))
  expect find_centers(points.size, i => points[i], most, 0.1).is_capped == (most < 3)
}

test "with no tolerance, clustering stops at one center for each different point" {
  expect centers_of(blobs([0, 1, 0, 1, 2, 0], noise: 0.0), 1000, 0.0).size == 3
}

test "a center is the weighted mean of its points" {
  points = [Point { at: origin, weight: 3.0 }, Point { at: [4.0; dimensions], weight: 1.0 }]
  expect centers_of(points, 1, 0.0) == [[1.0; dimensions]]
}

test "a sample of a long run sees a phase that comes at even steps" {
  points = blobs([0, 1])
  expect find_centers(4 * sample_size, i => points[Int(i % 4 == 3)], 10, 0.1).centers.size == 2
}
