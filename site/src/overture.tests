fn lit_letters(scene: Scene) -> Text {
  scene.marks
    .filter_map(mark => if mark.look is :red(symbol) { "{Char(symbol)}" } else { none })
    .join("")
}

test "the lamp reads out the name, and then the fish eats the bait and the squid comes" {
  scenes = List.filled_by(last_beat + 1, beat => scene_at(beat, dark_sea(), :glass))
  (hungry, last) = (scenes[meal_beat - 1], scenes[last_beat])
  expect lit_letters(scenes[0]) == "" and lit_letters(scenes[3]) == "THE"
  expect lit_letters(hungry) == "THESECRETREDLIGHTKRILL" and hungry.latest_meal is none
  expect lit_letters(last) == "THESECRETREDLIGHT" and last.latest_meal?.word() == "KRILL"
  expect last.latest_meal?.spot == last.squid
}
