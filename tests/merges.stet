// The merge functions that several tests use. This isn't a .tests file, so that the scripts in
// test/ can import it too.

// Merges as a counter does, so a wrong base shows as a change that's lost or counted twice.
pub fn add_both(base: Int, mine: Int, theirs: Int) -> Int { mine + theirs - base }

// Shows exactly what each merge was given.
pub fn spell_out(base: Text, mine: Text, theirs: Text) -> Text { "({base}:{mine}+{theirs})" }

pub fn keep_mine<T: Owned + Copy>(_base: T, mine: T, _theirs: T) -> T { mine }

// Catches a needless merge even if its answer is thrown away. A test that uses it makes sure that
// no merge which is needed gets these two values.
pub fn refuse_a_then_b(_base: Text, mine: Text, theirs: Text) -> Text {
  if mine == "a" and theirs == "b" { panic("only a needless merge gets these") }
  mine + theirs
}
