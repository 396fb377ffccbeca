fn post_for(lights: [(Int, Int)], squid: (Int, Int)) -> (Int, Int) {
  spots = lights.map(((x, y)) => Spot.clamped(x, y))
  post = darkest_post(spots, Spot.clamped(squid.0, squid.1))
  (post.x, post.y)
}

test "with no old light, the squid takes the nearest of the 15 posts" {
  (x, y) = (each(140, 340, 540, 740, 940), each(150, 350, 550))
  expect post_for([], (x + 99, y - 99)) == (x, y)
}

test "it takes the post whose nearest old light is farthest away, wherever it is itself" {
  expect post_for([(940, 150)], (940, 150)) == (140, 550)
  expect post_for([(0, 0), (0, 700), (1080, 0), (1080, 700)], (0, 0)) == (540, 350)
}

test "a tie goes to the post nearest the squid, then the smallest y, then the smallest x" {
  expect post_for([(540, 350)], (541, 351)) == (940, 550)
  expect post_for([(540, 350)], (541, 350)) == (940, 150)
  expect post_for([(540, 350)], (540, 351)) == (140, 550)
  expect post_for([(540, 350)], (540, 350)) == (140, 150)
  expect post_for([(140, 150), (540, 350), (940, 550)], (540, 350)) == (940, 150)
}
