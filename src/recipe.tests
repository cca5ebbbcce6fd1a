import ./samples { as_saved, chapati, dal, named, recipe_from, salad }

test "amounts scale with the portions, and are rounded up" {
  recipe = recipe_from(dal)
  expect recipe.scale(500, 30) == 1500
  expect recipe.scale(2.5, 3) == 0.75
  expect recipe.scale(0.01, 1) == 0.01
}

test "chopping takes longer for more portions, and simmering doesn't" {
  expect recipe_from(salad).steps[0].seconds_for(30) == 12 * 60
  expect recipe_from(dal).steps[1].seconds_for(30) == 25 * 60
}

fn step_kinds(recipe: Recipe) -> List<Text> {
  List.filled_by(recipe.steps.size, at => recipe.kind_at(at).text())
}

test "a step that names no kind has that of the step before, and the first has pot" {
  expect step_kinds(recipe_from(chapati)) == ["bowl", "bowl", "tawa", "bowl"]
  expect step_kinds(recipe_from(dal)) == ["pot", "pot", "pot", "pot"]
}

test "an old recipe's names are renormalized" {
  odd = as_saved("onion\u{200b}")
  var saved = RecipeV1 {
    serves: 5,
    ml_per_portion: 80,
    optional: [odd],
    steps: recipe_from(salad).steps,
  }

  saved.steps[0].adds[1].name = Spelling(odd)
  expect saved.renormalized() == recipe_from(salad)

  // It was saved with its joiners, so it keeps them.
  saved.steps[0].adds[1].name =
    Spelling.read_saved("on\u{200d}ion\u{200b}") else panic("that's a name")
  expect saved.renormalized() == recipe_from(salad.replace("onion", "on\u{200d}ion"))
}

table Letter      | text: Str {
  latin           | "n"
  ya              | "य"
  with_vowel_sign | "कै"
  half_ra         | "र्"
  persian         | "ه"
}

// `kept` is what's left of it between two letters.
table Invisible  | text: Str                | kept: Str {
  nothing_at_all | ""                       | ""
  joiner         | "\u{200d}"               | "\u{200d}"
  non_joiner     | "\u{200c}"               | "\u{200c}"
  space          | "\u{200b}"               | ""
  several        | "\u{200d}\u{ad}\u{200c}" | "\u{200d}\u{200c}"
}

data DrawnWord { around: Invisible, first: Letter, rest: [(Invisible, Letter); 3] }

fn DrawnWord.written(self) -> Text {
  rest = @rest.map(((gap, letter)) => "{gap.text}{letter.text}").join("")
  "{@around.text}{@first.text}{rest}{@around.text}".upper_ascii()
}

fn DrawnWord.shown(self) -> Text {
  @first.text + @rest.map(((gap, letter)) => "{gap.kept}{letter.text}").join("")
}

test "an ingredient keeps just the joiners that are inside its words, and matches without them" (
  words: [DrawnWord; 2],
) {
  (written, shown) =
    (words.map(word => word.written()).join("  "), words.map(word => word.shown()).join(" "))
  recipe = recipe_from(salad.replace("cucumber", written))
  sent = json.encode(recipe)
  expect json.parse(sent).at("steps").item(0).at("adds").item(0).at("name").text() == shown
  expect recipe_from(sent) == recipe
  expect recipe.has(named(written))
  expect recipe.has(named(shown.replace("\u{200c}", "").replace("\u{200d}", "")))
}
