// Why the squid's marks hold no secret. Nothing here runs.
part of sight

proof fn squid_marks_only_blue_among(one: Sea, other: Sea, count: Int) {
  require are_alike_in_blue(one, other) and 0 <= count <= one.letters.size
  claim marks_among(one.letters[..count], one, :squid)
    == marks_among(other.letters[..count], other, :squid)

  if count > 0 { squid_marks_only_blue_among(one, other, count - 1) }
}
