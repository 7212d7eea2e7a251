test "points and interleaved samples make the same path" {
  path = Polyline<F64>.new([[0.0, 1.0], [2.0, 3.0], [4.0, 5.0]])
  expect path.channels == 2 and path.point_count() == 3
  expect path == Polyline<F64>.from_samples([0.0, 1.0, 2.0, 3.0, 4.0, 5.0], 2)
}

test "bad points are refused with a reason" {
  expect Polyline<F64>.new([]) fails :no_points
  expect Polyline<F64>.new([[], []]) fails :no_channels
  expect Polyline<F64>.new([[0.0, 0.0], [1.0], [1.0, 2.0, 3.0]]) fails :uneven_point(1)

  bad = each(F64.nan(), F64.infinity(), -F64.infinity())
  expect Polyline<F64>.new([[0.0, 0.0], [1.0, 1.0], [2.0, bad]]) fails :not_finite(2)
}

test "bad samples are refused with a reason" {
  expect Polyline<F64>.from_samples([], 2) fails :no_points
  expect Polyline<F64>.from_samples([1.0], each(0, -1)) fails :no_channels
  expect Polyline<F64>.from_samples([1.0, 2.0, 3.0], 2) fails :uneven_point(1)
  expect Polyline<F64>.from_samples([1.0], Int.max_value()) fails :uneven_point(0)
}
