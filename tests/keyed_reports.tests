import forkjoin { Counter, KeyedCounter, KeyedList, KeyedSet, Report, Revision }

const count = KeyedCounter<Text>.new("count")
const pages = KeyedSet<Text, Int>.new("pages")
const places = KeyedList<Text, Int>.new("places")

fn read_words(edit root: Revision, number: Int, words: [Str]) -> Revision {
  var task = root.fork()
  for word in words {
    count.add(edit task, word, 1)
    pages.add(edit task, word, number)
    places.append(edit task, word, number)
  }

  task
}

test "a report names a keyed variable once, and gives the keys that both sides wrote" {
  var root = Revision.new()
  first = read_words(edit root, 1, ["a", "b", "a"])
  second = read_words(edit root, 2, ["b", "c"])
  third = read_words(edit root, 3, ["d"])
  reports = root.join_all_with_keys([second, first, third])

  expect count.entries(root) == [("a", 2), ("b", 2), ("c", 1), ("d", 1)]
  expect pages.get(root, "b") == Set.of([1, 2])
  expect places.get(root, "a") == [1, 1] and places.get(root, "b") == [2, 1]

  names: List<Text> = ["count", "pages", "places"]
  expect reports[0].adopted == names and reports[0].merged == []
  for report in reports[1..] { expect report.merged == names and report.adopted == [] }
  for at, report in reports {
    shared: List<Text> = if at == 1 { ["b"] } else { [] }
    expect count.merged_keys(report) == shared
    expect pages.merged_keys(report) == shared and places.merged_keys(report) == shared
  }

  expect not count.has_key(root, "e") and count.get(root, "e") == 0
  count.add(edit root, "e", 0)
  expect count.key_count(root) == 5
}

test "a report's keys have their own type, and the order of the variable's keys" {
  totals = KeyedCounter<(Int, Bool)>.new("totals")
  var root = Revision.new(), child = root.fork()
  for number in -200..200 {
    totals.add(edit root, (number, true), 1)
    totals.add(edit child, (-number, number % 2 == 0), 1)
  }

  report = root.join_with_keys(child)
  expect totals.merged_keys(report) == totals.keys(root).filter(key => totals.get(root, key) == 2)
  expect totals.merged_keys(report).size == 199 and count.merged_keys(report) == []
}

test "a plain report has just its two fields, and can be taken apart" {
  var root = Revision.new(), child = root.fork()
  Counter.new("total").add(edit child, 1)
  report = root.join(child)
  Report { merged, adopted } = report
  expect merged == [] and adopted == ["total"]

  // Only this project can print a whole report. One that imports the package prints its fields.
  expect "{report}" == `Report { merged: [], adopted: ["total"] }`
}
