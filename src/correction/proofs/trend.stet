// The algebra behind the figures.
part of trend

proof fn residuals_add_up(points: [Point]) {
  claim year_squares(points) >= 0 and distance_squares(points) >= 0
  claim residual_squares(points)
    == year_squares(points)
      * (year_squares(points) * distance_squares(points) - products(points) * products(points))

  misses_expand(points, points, products(points), year_squares(points))
}

proof fn misses_expand(some_of: [Point], points: [Point], rise: Int, run: Int) {
  claim misses(some_of, points, rise, run)
    == run * run * some_of.sum(it => y_of(it, points) * y_of(it, points))
      - 2 * rise * run * some_of.sum(it => x_of(it, points) * y_of(it, points))
      + rise * rise * some_of.sum(it => x_of(it, points) * x_of(it, points))

  if some_of.size > 0 {
    misses_expand(some_of[..some_of.size - 1], points, rise, run)
  }
}

proof fn level_points_have_no_spread(points: [Point]) {
  claim is_level(points) == (distance_squares(points) == 0)
  claim if is_level(points) { products(points) == 0 }

  if distance_squares(points) == 0 {
    no_squares_means_no_offsets(points, points)
    prove every one in points {
      every other in points { one.distance == other.distance }
    } by {
      prove y_of(one, points) == y_of(other, points)
    }
  }
}

proof fn no_squares_means_no_offsets(some_of: [Point], points: [Point]) {
  claim some_of.sum(it => y_of(it, points) * y_of(it, points)) >= 0
  claim if some_of.sum(it => y_of(it, points) * y_of(it, points)) == 0 {
    every it in some_of { y_of(it, points) == 0 }
  }

  if some_of.size > 0 {
    no_squares_means_no_offsets(some_of[..some_of.size - 1], points)
  }
}

proof fn level_points_are_still(found: Trend, points: [Point]) {
  require is_level(points), has_ends(found, points), has_regression(found, points)

  claim is_still(found)

  first = points.map(point => point.year).min() else return
  last = points.map(point => point.year).max() else return
  level_points_have_no_spread(points)
  level_total(points, first, points[0].distance)
  level_total(points, last, points[0].distance)
  prove scaled_movement(points, first, last) == 0
}

proof fn level_total(points: [Point], year: Int, distance: Int) {
  require every point in points { point.distance == distance }

  claim total_in(points, year) == count_in(points, year) * distance
}
