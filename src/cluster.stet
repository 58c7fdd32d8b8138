// Finds the centers of the clusters that signatures form, by weighted k-means.
//
// It begins with one center, and adds one at a time until the points are close enough to theirs.
import parallel
import random
import ./signature { Signature, dimensions, origin, squared_distance }

// Centers are fitted to at most this many points, so a longer run takes no longer to fit.
const sample_size = 1 << 15
const candidates_per_center = 8
const max_rounds = 30

pub data Point { at: Signature, weight: F64 }

// `is_capped` says that the points needed more centers than were allowed.
pub data Fit { centers: List<Signature>, is_capped: Bool }

// Returns at least one center and at most `max_centers`. It stops early once the root mean square
// of the distance from a point to its center is within `tolerance`.
pub fn find_centers(count: Size, point: fn(Int) -> Point, max_centers: Int, tolerance: F64) -> Fit {
  require count > 0, max_centers > 0

  // The seed is fixed, so that the same run always has the same phases. A sample at even steps
  // could fall in with a program's own rhythm, and miss a phase.
  var rng = random.new(1)
  points = if count <= sample_size {
    List.filled_by(count, i => point(i))
  } else {
    List.filled_by(sample_size, _ => point(rng.below(count)))
  }

  allowed = tolerance * tolerance * points.map(each => each.weight).sum()
  var centers: List<Signature> = [points[0].at]
  loop {
    errors = settle(points, edit centers)
    if errors.sum() <= allowed { return Fit { centers, is_capped: false } }
    if centers.size >= max_centers { return Fit { centers, is_capped: true } }
    centers.push(best_new_center(points, errors, edit rng))
  }
}

// Returns the position of the nearest center, or of the first if several are as near.
pub simd fn nearest(centers: [Signature], at: Signature) -> Size {
  require centers.size > 0

  var best: Size = 0, least = F32.infinity()
  for index, center in centers {
    distance = squared_distance(center, at)
    if distance < least { (best, least) = (index, distance) }
  }

  best
}

fn error_of(point: Point, center: Signature) -> F64 {
  point.weight * F64(squared_distance(point.at, center))
}

// Moves each center to the mean of its points until they stop changing sides (Lloyd's algorithm).
// Returns each point's error.
fn settle(points: [Point], edit centers: [Signature]) -> List<F64> {
  var owners = owners_of(points, centers)
  for _ in 0..max_rounds {
    move_to_means(points, owners, edit centers)
    before = replace(edit owners, owners_of(points, centers))
    if owners == before { break }
  }

  List.filled_by(points.size, i => error_of(points[i], centers[owners[i]]))
}

// It's only worth waking other cores for a long job.
fn owners_of(points: [Point], centers: [Signature]) -> List<Size> {
  if points.size * centers.size < 1 << 15 { return points.map(point => nearest(centers, point.at)) }
  parallel.map(points, point => nearest(centers, point.at))
}

// A center that has no points stays where it is.
simd fn move_to_means(points: [Point], owners: [Size], edit centers: [Signature]) {
  var sums = List.filled(centers.size, [0.0; dimensions]), weights = List.filled(centers.size, 0.0)
  for i, point in points {
    edit sum = sums[owners[i]]
    for k in 0..dimensions { sum[k] += point.weight * F64(point.at[k]) }
    weights[owners[i]] += point.weight
  }

  for i, weight in weights {
    if weight == 0.0 { continue }
    for k in 0..dimensions { centers[i][k] = F32(sums[i][k] / weight) }
  }
}

// Draws a few points in proportion to their errors, and returns the one that would remove the most
// error (greedy k-means++).
fn best_new_center(points: [Point], errors: [F64], edit rng: random.Rng) -> Signature {
  var best = origin, least = F64.infinity()
  for _ in 0..candidates_per_center {
    candidate = points[rng.weighted(errors) else panic("no point has an error")].at
    var total = 0.0
    for i, point in points { total += min(errors[i], error_of(point, candidate)) }
    if total < least { (best, least) = (candidate, total) }
  }

  best
}
