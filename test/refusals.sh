#!/bin/sh
# Checks that the build refuses each misuse that the docs say it does, and for the right reason.
# Each kind has a correct program too, which has to be accepted.

mkdir -p tmp
program=tmp/misuse.stet
trap 'rm -f "$program"' EXIT
status=0

# Checks a program that has the declarations in $declared, and the statements $1 in its main.
check() {
  cat > "$program" <<END
import bytes { Bytes }
import forkjoin { Counter, CustomVariable, ListVariable, Revision, SetVariable }

$declared

fn main() {
  var root = Revision.new(), child = root.fork()
  $1
}
END
  output=$(stet check "$program" 2>&1)
}

complain() {
  printf '%s\n%s\n%s\n\n' "$1" "$(cat "$program")" "$output"
  status=1
}

accepted() {
  check "$1" || complain "This should be accepted:"
}

refused() {
  if check "$2" || ! printf '%s\n' "$output" | grep -qF "error: $1"; then
    complain "This should be refused with \"$1\":"
  fi
}

# Declares the type Order as $1 says, and runs the rest of the arguments on a write of each kind.
with_order() {
  declared="$1
fn keep(_base: Order, mine: Order, _theirs: Order) -> Order { mine }"
  shift
  "$@" 'ListVariable<Order>.new("x").append(edit root, Order {})'
  "$@" 'SetVariable<Order>.new("x").add(edit root, Order {})'
  "$@" 'CustomVariable<Order>.new("x", Order {}, keep).set(edit root, Order {})'
  "$@" 'ListVariable<List<Order?>>.new("x").append(edit root, [])'
}

with_order 'data Order is Bytes { cents: Int = 0, note: Text = "" }' accepted
with_order 'data Order is Bytes { parts: List<Order> = [] }' \
  refused "refused: This type is recursive"
with_order 'data Order { cents: Int = 0, note: Text = "" }
Order is Bytes { skip note }' refused "refused: A variable's type can't skip a field"

# Has a merge function call a helper that works out $1, and runs the rest of the arguments on it.
with_merge() {
  declared="fn extra() -> Int { $1 }
fn merge(_base: Int, mine: Int, _theirs: Int) -> Int { mine + extra() }"
  shift
  "$@" 'CustomVariable<Int>.new("x", 0, merge).set(edit root, 1)'
}

with_merge '1' accepted
with_merge 'Random.below(2)' refused effect-not-allowed
with_merge 'Clock.now().ms()' refused effect-not-allowed
with_merge 'Console.print("merging"); 1' refused effect-not-allowed

declared='const total = Counter.new("total")'
for use in 'root.join(child)' 'root.abandon(child)' '_ = child.fork()' \
    'total.add(edit child, 1)' '_ = total.get(child)'; do
  accepted "root.join(child.fork()); $use"
  for ending in 'root.join(child)' 'root.join_all([child])' 'root.abandon(child)'; do
    refused use-after-move "$ending; $use"
  done
done

# A copy would let one revision be joined twice.
refused 'unmet-trait: `Revision` is a `unique` type' 'root.join(copy child); root.join(child)'

# A document that's too deep is refused as the program runs, and the message names its variable.
declared='import json'
accepted 'var document: json.Tree = :null
  for _ in 0..101 { document = :list([document]) }
  ListVariable<json.Tree>.new("minutes").append(edit child, document)
  root.join(child)'
if output=$(stet run "$program" 2>&1) || ! printf '%s\n' "$output" | grep -qF '= "minutes"'; then
  complain "This should panic, and name the variable:"
fi

exit $status
