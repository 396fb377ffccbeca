// What the lamp may do to a sea, in the words that the claims use. Nothing here runs.
import ./sea { Fate, Sea }
import ./search { Search }
import ./step { Step }

// The lamp has lit `count` letters that were dark, and nothing else has changed.
pub spec fn is_swept(earlier: [Fate], later: [Fate], count: Int) -> Bool {
  later.size == earlier.size
    and (every id, fate in earlier {
      later[id] == fate or (fate == Fate {} and later[id] == Fate { is_lamplit: true })
    })
    and lamplit_count(later) == lamplit_count(earlier) + count
}

spec fn lamplit_count(fates: [Fate]) -> Int { fates.count(fate => fate.is_lamplit) }

// The sea as the step before this one left it. Before the first, it's all dark.
pub spec fn left_for(index: Int, steps: [Step], sea: Sea) -> [Fate] {
  require 0 <= index <= steps.size

  if index == 0 { sea.fates.map(_ => Fate {}) } else { steps[index - 1].after.fates }
}

// The searches that had been made by then, which no sweep changes.
pub spec fn searches_before(index: Int, steps: [Step]) -> [Search] {
  require 0 <= index <= steps.size

  if index == 0 { [] } else { steps[index - 1].after.searches }
}
