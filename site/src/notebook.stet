// The meals so far, and for anyone who wants help, the words that are in reach.
import fields
import extra/data_table
import widgets/tabs
import ./keys
import ./rules/meal { words_in }
import ./rules/menu { Dish }
import ./rules/step { Step }
import ./session
import ./spelling

type Leaf = meals | words

var leaf = Leaf.meals

live pool = if session.is_my_turn { session.in_reach } else { [] }

// Choosing each word's letters is the slow part, so that waits until the list is shown.
live word_count = words_in(@pool, session.words).size

pub view Notebook() {
  <div class="notebook">
    <tabs.Tabs
      id="notebook"
      aria-label="Notebook"
      items={Leaf.all}
      selected={@leaf}
      on.select={@leaf = value}
    >
      view label(tab) {
        match tab {
          :meals => "Meals"
          :words => "Words in reach ({@word_count})"
        }
      }
    </tabs.Tabs>
    <tabs.Panel id="notebook">
      match @leaf {
        :meals => <Meals/>
        :words => <Words dishes={menu.dishes(@pool, session.sea, session.words)}/>
      }
    </tabs.Panel>
  </div>
}

view Meals() {
  if session.dive.steps.is_empty() {
    <p class="muted">
      "Nothing yet. Gold letters are worth 3 and the rest 1, and long words earn a bonus."
    </p>
  }
  <ol class="meals">
    for index, step in session.dive.steps key index {
      <li class="by-{step.meal.hunter.name}"><StepName step={step}/></li>
    }
  </ol>
}

pub view StepName(step: Step) {
  meal = step.meal

  if step.search is not none { <span class="searched">"searched, "</span> }
  if meal.letters.is_empty() {
    <span class="muted">
      if meal.hunter == :fish { "stayed dark" } else { "went hungry" }
    </span>
  } else {
    "{meal.word()} " <small>"+{meal.points()}"</small>
  }
}

data Row { word: Text, points: Int, exposed: Int }
Row is fields.Fields

view Words(dishes: List<Dish>) {
  live rows =
    dishes.map(dish => Row { word: dish.word, points: dish.points, exposed: dish.exposed })
  live columns = [
    data_table.column("word", "Word", width: 104),
    data_table.column("points", "Points", width: 88, numeric: true),
    data_table.column("exposed", "Gives away", width: 112, numeric: true),
  ]
  live table = data_table.table(@rows, row => row.word, @columns, is_paged: false)

  <data_table.Table
    table={@table}
    label="Words in reach"
    empty="No words here. Try moving your circle."
    cards={false}
  >
    view cell(row, field) {
      match field {
        "word" => <button
          class="plain row-link"
          on.click={
            spelling.choose_listed(row.word)
            keys.leave_button(event)
          }
        >
          {row.word}
        </button>
        else => "{@table.cell_text(row, field)}"
      }
    }
  </data_table.Table>
}
