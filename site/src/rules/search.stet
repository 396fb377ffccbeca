// Where the squid shines its own blue light. It's never given the sea, only where light has been.
import ./spot { Radius, Spot }

pub data Search { post: Spot, radius: Radius }

pub fn Search.covers(self, spot: Spot) -> Bool {
  claim result == (spot.distance_squared(@post) <= @radius * @radius)

  spot.is_within(@radius, @post)
}

const posts: List<Spot> =
  [150, 350, 550].flat_map(y => [140, 340, 540, 740, 940].map(x => Spot.clamped(x, y)))

// The post whose nearest old light is farthest away.
pub fn darkest_post(lights: [Spot], squid: Spot) -> Spot {
  claim is_post(result)
  claim every other: Spot {
    if is_post(other) { goes_before(result, other, lights, squid) }
  }

  claim never panics

  posts.min_by(it => (-darkness(it, lights), it.distance_squared(squid), it.y, it.x))
    else panic("there are 15 posts")
}

// The square of the distance to the nearest light. With none, it's the same for every post.
fn darkness(post: Spot, lights: [Spot]) -> Int {
  claim every light in lights { result <= post.distance_squared(light) }
  claim if lights.is_empty() {
    result == 0
  } else {
    any light in lights { result == post.distance_squared(light) }
  }

  lights.map(it => post.distance_squared(it)).min() else 0
}

// The rest says what the claims' terms mean. None of it runs.

spec fn is_post(spot: Spot) -> Bool {
  spot.x is 140 | 340 | 540 | 740 | 940 and spot.y is 150 | 350 | 550
}

// A tie goes to the post nearest the squid, then the smallest y, then the smallest x.
spec fn goes_before(post: Spot, other: Spot, lights: [Spot], squid: Spot) -> Bool {
  (near, far) = (post.distance_squared(squid), other.distance_squared(squid))
  wins_a_tie = near < far or (near == far and (post.y, post.x) <= (other.y, other.x))
  darkness(post, lights) > darkness(other, lights)
    or (darkness(post, lights) == darkness(other, lights) and wins_a_tie)
}
