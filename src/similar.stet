// Finds the ingredients that may be the very thing that someone ordered a dish without, as "onions"
// is "onion". An order only leaves out the names that it lists.
import unicode
import ./name { Name }
import ./order { Order }
import ./refusal { Refusal }

// For each unwanted name, the dish's ingredients that are similar to it.
pub type Lookalikes { dish: Name, by_unwanted: Map<Name, Set<Name>> }

pub fn Lookalikes.new(take dish: Name, ingredients: [Name], unwanted: [Name]) -> Lookalikes {
  var by_unwanted = Map<Name, Set<Name>>()
  (these, those) = (unwanted.map(name => words_of(name)), ingredients.map(name => words_of(name)))
  for (this, that) in pairs_within(these, those)
      + pairs_within(those, these).map(((a, b)) => (b, a)) {
    if unwanted[this] != ingredients[that] {
      by_unwanted.get_or_insert(unwanted[this], Set()).add(ingredients[that])
    }
  }

  Lookalikes { dish, by_unwanted }
}

// Fails if the dish would put one of them into a tin.
pub fn Lookalikes.check(self, orders: [Order]) {
  for order in orders {
    if not order.portions.has(@dish) { continue }
    for name in order.without {
      for ingredient in @by_unwanted.get(name) else continue {
        if order.without.has(ingredient) { continue }
        fail Refusal {
          reason: :similar_ingredient,
          message: "{order.customer} ordered {@dish} without {name}, and would get {ingredient}.",
        }
      }
    }
  }
}

// A pasted name may have any of Unicode's hyphens and dashes.
fn words_of(name: Name) -> List<Str> {
  unicode
    .split_where(
      name.spelled(),
      c => c is ' ' | '-' | '\u{2010}'..='\u{2015}' | '\u{2212}' | '\u{fe63}' | '\u{ff0d}',
    )
    .filter(word => not word.is_empty())
}

fn are_alike(a: Str, b: Str) -> Bool {
  (a.strip_prefix(b) else b.strip_prefix(a)) is some("" | "s" | "es")
}

// Words that are alike have the same stem.
fn stem(word: Str) -> Str {
  word[..(word.bytes.find_last_where(c => c is not 'e' | 's') else -1) + 1]
}

// Returns the positions of each part and whole for which every word of the part is alike to some
// word of the whole. A day may have too many names to compare them all, so a part is only compared
// with the wholes that have its rarest stem.
fn pairs_within(parts: [List<Str>], wholes: [List<Str>]) -> List<(Size, Size)> {
  var by_stem = Map<Str, List<Size>>()
  for at, whole in wholes {
    for word in whole { by_stem.get_or_insert(stem(word), []).push(at) }
  }

  var pairs = List<(Size, Size)>()
  for at, part in parts {
    rarest = part.min_by(word => by_stem.get(stem(word))?.size else 0) else continue
    for other in by_stem.get(stem(rarest)) else continue {
      if part.all(a => wholes[other].any(b => are_alike(a, b))) { pairs.push((at, other)) }
    }
  }

  pairs
}
