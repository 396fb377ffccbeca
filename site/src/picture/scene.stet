// All that one picture shows.
import ../rules/meal { Meal }
import ../rules/sea { Letter }
import ../rules/search { Search }
import ../rules/sight { Mark }
import ../rules/spot { Spot }
import ../rules/squid { Rival }

pub data Scene {
  marks: List<Mark>,
  rival: Rival,
  squid: Spot,
  // This is none in the squid's picture, since it can't see red.
  lamp: Spot? = none,
  has_charge: Bool = false,
  shows_reach: Bool = false,
  // The word that's being spelled, and the letters that its flash would give away.
  picked: List<Letter> = [],
  exposed: List<Int> = [],
  // The search that the fish is being warned of.
  search_warning: Search? = none,
  // A flash goes off whenever this changes.
  latest_meal: Meal? = none,
  // Its light spreads whenever this changes.
  search: Search? = none,
}
