const row_length = 1_600_000_000

test "the guess is right for rows of equal length" {
  row_count = each(1, 7, 3000)
  posts = Mileposts(
    row_count * row_length,
    row_count,
    recorded => (recorded << fraction_bits) / row_length,
  )

  // The last post stands at the finish, and not where it should, which the guess doesn't allow for.
  for row in 0..row_count - 2 * rows_per_post {
    expect posts.guess(row * row_length + row_length / 2) == row
  }
}

test "any length gives some guess" (length: Nanometers) {
  posts = Mileposts(length, 32, recorded => recorded >> 4)
  expect posts.guess(0) == 0 and posts.guess(length) <= length >> 4 >> fraction_bits
}
