expect Kind.off_by_one.wrong_counts(7, 0) == [6, 8]
expect Kind.off_by_one.wrong_counts(0, 0) == [1]
expect Kind.transposed.wrong_counts(1204, 0) == [2104, 1024, 1240]
expect Kind.transposed.wrong_counts(10, 0) == [1]
expect Kind.dropped.wrong_counts(7, 0) == [0]
expect Kind.doubled.wrong_counts(7, 0) == [14]
expect Kind.misbinned.wrong_counts(3, 0) == [2, 1, 0]
expect Kind.misbinned.wrong_counts(50, 0) == [49, 48, 47, 46, 45, 44, 43, 42, 41]
expect Kind.swapped.wrong_counts(7, 20) == [20]

test "a mistake that would change nothing isn't offered" {
  expect Kind.transposed.wrong_counts(each(0, 7, 55, 111), 0).is_empty()
  expect each(Kind.dropped, Kind.doubled, Kind.misbinned).wrong_counts(0, 5).is_empty()
  expect Kind.swapped.wrong_counts(7, 7).is_empty()
}
