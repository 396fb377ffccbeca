// Why no frame is ahead or behind. Nothing here runs.
part of replay

proof fn flashes_follow(finished: [Step], begun: [Step], sea: Sea) {
  require lacks_just(finished, sea) and sea.searches == begun.filter_map(it => it.search)
  claim is_flashed_just_by(finished, begun, sea)
}

proof fn searches_add_up(dive: Dive, index: Int) {
  require 0 <= index < dive.steps.size
  claim dive.steps[index].before.searches == dive.steps[..index + 1].filter_map(it => it.search)

  if index > 0 { searches_add_up(dive, index - 1) }
}

proof fn meals_add_up(dive: Dive, index: Int) {
  require 0 <= index < dive.steps.size
  claim lacks_just(dive.steps[..index], dive.steps[index].before)
  claim lacks_just(dive.steps[..index + 1], dive.steps[index].after)

  if index > 0 { meals_add_up(dive, index - 1) }
}
