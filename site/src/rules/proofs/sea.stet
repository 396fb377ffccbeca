// Why the sea's claims hold. Nothing here runs.
part of sea

// A meal from the pool can give away only what the pool puts at risk, so no more need be searched.
pub proof fn only_the_risk_counts(sea: Sea, pool: [Letter], eaten: [Letter]) {
  require every bite in eaten { pool.has(bite) }
  claim exposed_among(sea.at_risk_from(pool), eaten) == sea.exposed_by(eaten)

  only_the_risk_counts_among(sea, pool, eaten, sea.letters.size)
}

proof fn only_the_risk_counts_among(sea: Sea, pool: [Letter], eaten: [Letter], count: Int) {
  require 0 <= count <= sea.letters.size and (every bite in eaten { pool.has(bite) })
  claim exposed_among(sea.letters[..count].filter(it => sea.is_at_risk(it, pool)), eaten)
    == exposed_among(sea.letters[..count].filter(it => sea.is_at_risk(it, eaten)), eaten)

  if count > 0 { only_the_risk_counts_among(sea, pool, eaten, count - 1) }
}

proof fn squid_sees_only_blue_among(one: Sea, other: Sea, count: Int) {
  require are_alike_in_blue(one, other) and 0 <= count <= one.letters.size
  claim one.letters[..count].filter(it => one.is_food_for(:squid, it.id))
    == other.letters[..count].filter(it => other.is_food_for(:squid, it.id))

  if count > 0 { squid_sees_only_blue_among(one, other, count - 1) }
}
