// What a cook has to work with.
import json { Json }
import unicode
import ./kind { Kind, Kinds }

// Text that's only shown, such as a customer's name or a pot's.
pub type Label = Text where it.size <= 200 and not it.is_blank()
pub type Milliliters = Int where 1 <= it <= 1_000_000

// `ml` is how much the pot can cook, which is less than it holds to the brim.
pub data Pot { name: Label, ml: Milliliters, kinds: Kinds? = none }

pub fn Pot.is_of(self, wanted: Kind) -> Bool {
  claim result == @all_kinds().has(wanted)

  if @kinds is some(kinds) { kinds.has(wanted) } else { wanted == kind.plain }
}

pub fn Pot.all_kinds(self) -> List<Kind> { @kinds else [kind.plain] }

pub fn Pot.kind_count(self) -> Int { @kinds?.size else 1 }

pub type Burners = List<Label> where it.size <= 20 and are_distinct(it)
pub type Pots = List<Pot> where it.size <= 30 and are_distinct(it.map(pot => pot.name))
pub type PairsOfHands = Int where 1 <= it <= 10

pub data Kitchen { burners: Burners, pots: Pots, pairs_of_hands: PairsOfHands = 1 }
pub Kitchen is Json

// A task names its pot and its burner, so two with one name would look like a double booking.
fn are_distinct(names: [Label]) -> Bool {
  Set.of(names.map(name => unicode.name_key(name))).size == names.size
}
