test "sources don't repeat themselves or each other" {
  var first = Source.new(), unrelated = Source.new(), seen = Set.of([zero])
  for _ in 0..100 {
    var child = first.split(), grandchild = child.split()
    for fingerprint in [first.next(), unrelated.next(), child.next(), grandchild.next()] {
      expect seen.add(fingerprint)
    }
  }
}

test "a sum ignores order, and a subtraction undoes it" (a: Fingerprint, b: Fingerprint) {
  expect a.plus(b) == b.plus(a)
  expect a.plus(b).minus(b) == a
}
