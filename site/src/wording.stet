// The sentences that describe a dive.
import ./rules/meal { Meal }
import ./rules/sea { Letter, rich_worth }

pub fn of_meal(meal: Meal) -> Text {
  who = if meal.hunter == :fish { "You" } else { "The squid" }
  if not meal.letters.is_empty() { return "{who} ate {meal.word()} for {meal.points()}." }
  if meal.hunter == :fish { "You stayed dark." } else { "The squid went hungry." }
}

pub fn of_exposure(exposed: [Letter]) -> Text {
  if exposed.is_empty() { return "The flash will show the squid nothing new." }
  rich_count = exposed.count(it => it.worth == rich_worth)
  gold = if rich_count == 0 { "" } else { " ({rich_count} gold)" }
  "The flash will show the squid {exposed.size.with_noun("new letter", "new letters")}{gold}."
}
