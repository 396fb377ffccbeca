// Why the dive's claims hold. Nothing here runs.
part of dive

pub proof fn history_has_no_secret(one: [Step], other: [Step]) {
  require look_alike(one, other)
  claim old_lights(one) == old_lights(other) and squid_spot(one) == squid_spot(other)
  claim went_hungry(one) == went_hungry(other)

  if one.size > 0 {
    history_has_no_secret(one[..one.size - 1], other[..other.size - 1])
  }
}
