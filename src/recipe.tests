import ./samples { as_saved, chapati, dal, recipe_from, salad }

test "amounts scale with the portions, and are rounded up" {
  recipe = recipe_from(dal)
  expect recipe.scale(500, 30) == 1500
  expect recipe.scale(2.5, 3) == 0.75
  expect recipe.scale(0.01, 1) == 0.01
}

test "chopping takes longer for more portions, and simmering doesn't" {
  expect recipe_from(salad).steps[0].seconds_for(30) == 12 * 60
  expect recipe_from(dal).steps[1].seconds_for(30) == 25 * 60
}

fn step_kinds(recipe: Recipe) -> List<Text> {
  List.filled_by(recipe.steps.size, at => recipe.kind_at(at).text())
}

test "a step that names no kind has that of the step before, and the first has pot" {
  expect step_kinds(recipe_from(chapati)) == ["bowl", "bowl", "tawa", "bowl"]
  expect step_kinds(recipe_from(dal)) == ["pot", "pot", "pot", "pot"]
}

test "an old recipe's names are respelled" {
  odd = as_saved("onion\u{200b}")
  var saved = RecipeV1 {
    serves: 5,
    ml_per_portion: 80,
    optional: [odd],
    steps: recipe_from(salad).steps,
  }

  saved.steps[0].adds[1].name = odd
  expect saved.respelled() == recipe_from(salad)
}
