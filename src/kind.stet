// What sort of pot something is, such as a tawa or a pressure cooker.
import ./name { Name }

// Kinds match as the names of ingredients do.
pub type Kind = Name

// The kind of a pot that's given none, and of a recipe's steps until one of them names a kind.
pub const plain: Kind = Name.read("pot") else panic("that's a name")

// Bowls never run out and hold any amount, so a kitchen doesn't list them.
pub const bowl: Kind = Name.read("bowl") else panic("that's a name")

pub type Kinds = List<Kind>
  where 1 <= it.size <= 10 and Set.of(it).size == it.size, "must be 1 to 10 different names",
    not it.has(bowl), "can't include bowl, since bowls never run out"
