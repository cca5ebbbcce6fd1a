// Finds the ingredients that may be the very thing that someone ordered a dish without, as "onions"
// is "onion". An order only leaves out the names that it lists.
import unicode
import ./name { Name, is_gap }
import ./order { Order }
import ./refusal { Refusal }

// For each unwanted name, the dish's ingredients that are similar to it.
pub type Lookalikes { dish: Name, by_unwanted: Map<Name, Set<Name>> }

pub fn Lookalikes.new(take dish: Name, ingredients: [Name], unwanted: [Name]) -> Lookalikes {
  var stems = Map<Text, Size>()
  refused = unwanted.map(name => Words(name, edit stems))
  added = ingredients.map(name => Words(name, edit stems))
  pairs = pairs_within(refused, added, stems.size)
    + pairs_within(added, refused, stems.size).map(((part, whole)) => (whole, part))

  var by_unwanted = Map<Name, Set<Name>>()
  for (name, ingredient) in pairs {
    if unwanted[name] == ingredients[ingredient] { continue }
    by_unwanted.get_or_insert(unwanted[name], Set()).add(ingredients[ingredient])
  }

  Lookalikes { dish, by_unwanted }
}

pub fn Lookalikes.is_empty(self) -> Bool { @by_unwanted.is_empty() }

// Fails if the dish would put one of them into a tin.
pub fn Lookalikes.check(self, orders: [Order]) {
  for order in orders {
    if not order.portions.has(@dish) { continue }
    for name in order.without {
      for ingredient in @by_unwanted.get(name) else continue {
        if order.without.has(ingredient) { continue }
        fail Refusal {
          reason: :similar_ingredient,
          message: "{order.customer} ordered {@dish} without {name}, and would get {ingredient}.",
        }
      }
    }
  }
}

// A name's words, and a number for each one's stem. `bits` has a bit for each stem, which others
// may share.
data Words { list: List<Str>, stems: List<Size>, bits: u64 }

fn Words.new(name: Name, edit numbers: Map<Text, Size>) -> Words {
  list = unicode.split_where(name.as_str(), c => is_gap(c)).filter(word => not word.is_empty())
  var stems = List<Size>(), bits = u64(0)
  for word in list {
    number = numbers.get_or_insert(stem(word), numbers.size)
    stems.push(number)
    bits |= u64(1) << (number % 64)
  }

  Words { list, stems, bits }
}

fn are_alike(a: Str, b: Str) -> Bool {
  (a.strip_prefix(b) else b.strip_prefix(a)) is some("" | "s" | "es")
}

// Drops each "e" and "s" from the end, so that words which are alike have the same stem.
fn stem(word: Str) -> Str {
  last = word.bytes.find_last_where(c => c is not 'e' | 's') else return ""
  word[..last + 1]
}

// Whether every word of this name is alike to some word of the other. The bits only save time.
fn Words.is_within(self, other: Words) -> Bool {
  (@bits & ~other.bits) == 0 and @list.all(a => other.list.any(b => are_alike(a, b)))
}

// Returns the positions of each part, and of each whole that it's within. A day may have too many
// names to compare them all, so a part is only compared with the wholes that have its rarest stem.
fn pairs_within(parts: [Words], wholes: [Words], stem_count: Size) -> List<(Size, Size)> {
  var by_stem = List.filled(stem_count, List<Size>())
  for at, whole in wholes {
    for number in whole.stems {
      if by_stem[number].last() != at { by_stem[number].push(at) }
    }
  }

  var pairs = List<(Size, Size)>()
  for at, part in parts {
    rarest = part.stems.min_by(number => by_stem[number].size) else continue
    for other in by_stem[rarest] {
      if part.is_within(wholes[other]) { pairs.push((at, other)) }
    }
  }

  pairs
}
