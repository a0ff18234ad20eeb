// What a program says about a variable. Each use of a name is checked against the declaration that
// it was first written with.

// A number here is the code of the variable's type.
pub type Policy = counter | list(u64) | set(u64) | custom(u64, Custom)

// `merge` takes the common ancestor's value, the joining side's and the joined side's.
pub data Custom { initial: List<u8>, merge: fn([u8], [u8], [u8]) -> List<u8> }

// Only a keyed variable has a `key_type`, and then the policy is that of each key.
pub data Declaration { name: Text, policy: Policy, key_type: u64? = none }

// Only a mistake in the program can fail this, and carrying on would misread the cell.
pub fn Declaration.check_same_as(self, declaration: Declaration) {
  if @key_type != declaration.key_type or @policy.conflicts_with(declaration.policy) {
    panic("the variable {declaration.name} is declared in two different ways")
  }
}

// A merge that carries a NaN isn't equal even to itself, so two of those can't be told apart.
fn Policy.conflicts_with(self, other: Policy) -> Bool {
  if self == other { return false }
  :custom(code, mine) = self else return true
  :custom(other_code, theirs) = other else return true
  code != other_code or mine.initial != theirs.initial or not (mine.has_nan() and theirs.has_nan())
}

fn Custom.has_nan(self) -> Bool { @merge != @merge }

pub fn Policy.custom_part(self) -> read Custom? {
  :custom(_, custom) = self else return none
  custom
}
