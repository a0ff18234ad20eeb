// Whatever a write or a join stores has to be readable. What wouldn't be is refused there and then.

import bytes { Anywhere, Bytes }
import forkjoin {
  CustomVariable, KeyedCounter, KeyedCustom, KeyedList, KeyedSet, ListVariable, Report, Revision,
  SetVariable,
}
import json { Json, Tree }
import random
import ./merges { keep_mine }
import ./panics { expect_panic }

fn nested_lists(levels: Size) -> Tree {
  var document: Tree = :list([])
  for _ in 1..levels { document = :list([document]) }
  document
}

fn expect_refusal(write: concurrent fn()) { expect_panic("couldn't be read back", write) }

const documents = ListVariable<Tree>.new("documents")

test "a document of 100 nested lists is read back, and the append of a deeper one is refused" {
  var root = Revision.new()
  documents.append(edit root, :null)
  documents.append(edit root, nested_lists(100))
  expect documents.get(root) == [:null, nested_lists(100)]

  expect_refusal(() => {
    var revision = Revision.new()
    documents.append(edit revision, nested_lists(101))
  })
}

// Every way for a value to get into a variable.
type ValueRoute = list | keyed_list | custom | custom_key | merge | merge_of_a_key

fn answer<T: Owned + Copy>(_base: T?, _mine: T?, _theirs: T?, value: T) -> T? { value }

// Stores the value, and returns the revision that has it.
fn ValueRoute.store<T: Bytes<Anywhere> + Owned + Copy + Equal>(self, value: T) -> Revision {
  var root = Revision.new(), child = root.fork()
  (plain, keyed) = custom_variables(value)
  match self {
    :list => ListVariable<T>.new("x").append(edit child, value)
    :keyed_list => KeyedList<Int, T>.new("x").append(edit child, 0, value)
    :custom => plain.set(edit child, value)
    :custom_key => keyed.set(edit child, 0, value)
    :merge => {
      plain.set(edit root, none)
      plain.set(edit child, none)
    }
    :merge_of_a_key => {
      keyed.set(edit root, 0, none)
      keyed.set(edit child, 0, none)
    }
  }

  root.join(child)
  root
}

fn custom_variables<T: Bytes<Anywhere> + Owned + Copy + Equal>(
  merged: T,
) -> (CustomVariable<T?>, KeyedCustom<Int, T?>) {
  (
    CustomVariable<T?>.new("x", none, answer<T>(_, _, _, merged)),
    KeyedCustom<Int, T?>.new("x", none, answer<T>(_, _, _, merged)),
  )
}

fn ValueRoute.has<T: Bytes<Anywhere> + Owned + Copy + Equal>(
  self,
  revision: Revision,
  value: T,
) -> Bool {
  (plain, keyed) = custom_variables(value)
  match self {
    :list => ListVariable<T>.new("x").get(revision) == [value]
    :keyed_list => KeyedList<Int, T>.new("x").get(revision, 0) == [value]
    :custom | :merge => plain.get(revision) == value
    :custom_key | :merge_of_a_key => keyed.get(revision, 0) == value
  }
}

fn can_be_read<T: Bytes<Anywhere> + Owned>(value: T) -> Bool {
  bytes.try_decode<T>(bytes.encode(value)) is not none
}

fn ValueRoute.expect_back_or_refused<T: Bytes<Anywhere> + Owned + Copy + Equal>(self, value: T) {
  if can_be_read(value) {
    expect @has(@store(value), value)
  } else {
    expect_refusal(() => { _ = @store(value) })
  }
}

// Its texts could be taken for nesting, or for the end of some.
fn random_document(edit rng: random.Rng, levels: Size) -> Tree {
  texts = ["", "[[", "]]", "\{", "}", "\"", "\\", "\\\"]", "\"]"]
  var document: Tree = :null
  for _ in 0..levels {
    text = texts[rng.below(texts.size)]
    var outer = Tree.read_json(if rng.below(2) == 0 { "[]" } else { "\{}" }) else panic("it parses")
    for at, part in take [Tree.text(text), :list([]), document] {
      _ = if outer is :list(_) { outer.push(part) } else { outer.put("{text}{at}", part) }
    }

    document = outer
  }

  document
}

data Letter is Bytes { noise: List<u8>, cover: Tree, pages: Map<Text, List<Tree?>> }

test "a document is read back or refused, however it's nested and stored" (seed: Int) {
  set_time_limit(120s)
  var rng = random.new(seed)
  route = ValueRoute.all[rng.below(ValueRoute.all.size)]
  document = random_document(edit rng, 97 + rng.below(6))
  route.expect_back_or_refused(document)
  route.expect_back_or_refused(json.AsText(document))

  // These bytes look like the start of another document.
  noise = copy bytes.encode(nested_lists(1 + rng.below(200)))[..rng.below(7)]
  pages = Map<Text, List<Tree?>>.of_pairs([("\"[", [none, document])])
  route.expect_back_or_refused(Letter { noise, cover: :text("]"), pages })
}

test "100 levels is the limit for every kind of variable, and for a merge's answer" {
  route = each(ValueRoute.all)
  expect route.has(route.store(nested_lists(100)), nested_lists(100))
  expect_refusal(() => { _ = route.store(nested_lists(101)) })
}

test "an initial value isn't checked, so it may be too deep if nothing reads it" {
  document = CustomVariable<Tree>.new("document", nested_lists(101), keep_mine)
  var root = Revision.new()
  document.set(edit root, :null)
  var task = root.fork()
  document.set(edit task, :text("b"))
  root.join(task)
  expect document.get(root) == :text("b")
}

test "raw JSON has no limit" {
  route = each(ValueRoute.all)
  raw = json.encode_raw(nested_lists(300))
  expect route.has(route.store(raw), raw)
}

// Each of these two can hold what its reader refuses.
type Seat { row: Int }

Seat is StandIn {
  fn stand_in(self) -> Int { @row }

  fn from_stand_in(take row: Int) -> Seat? {
    if row > 0 { Seat { row } } else { none }
  }
}

type Tag { number: Int }

Tag is Shown, FromText {
  fn text(self) -> Text { "#{@number}" }

  fn read(text: Str) -> Tag? {
    number = try text.trim_prefix("#").to_int()
    if number > 0 { Tag { number } } else { none }
  }
}

data Ticket is Bytes, Json { seats: List<Seat> = [], tag: Tag? = none }

test "a value whose own code decides how it's read is read back or refused" {
  (route, number) = (each(ValueRoute.all), each(0, 1))
  route.expect_back_or_refused(Seat { row: number })
  route.expect_back_or_refused(Tag { number })
  route.expect_back_or_refused(json.AsText(Ticket { tag: Tag { number } }))
}

// Every way for a key or a set's element to get into a variable.
type KeyRoute =
  | element
  | keyed_element
  | counter_key
  | list_key
  | set_key
  | custom_key
  | removed_element_key
  | removed_counter_key
  | removed_set_key
  | removed_custom_key

const tickets = SetVariable<Ticket>.new("tickets")
const tickets_by_day = KeyedSet<Int, Ticket>.new("tickets by day")
const prices = KeyedCounter<Ticket>.new("prices")
const scans = KeyedList<Ticket, Int>.new("scans")
const gates = KeyedSet<Ticket, Int>.new("gates")
const owners = KeyedCustom<Ticket, Int>.new("owners", 0, keep_mine)

fn KeyRoute.write(self, edit revision: Revision, ticket: Ticket) {
  match self {
    :element => tickets.add(edit revision, ticket)
    :keyed_element => tickets_by_day.add(edit revision, 0, ticket)
    :counter_key => prices.add(edit revision, ticket, 1)
    :list_key => scans.append(edit revision, ticket, 1)
    :set_key => gates.add(edit revision, ticket, 1)
    :custom_key => owners.set(edit revision, ticket, 1)
    :removed_element_key => gates.remove(edit revision, ticket, 1)
    :removed_counter_key => prices.remove_key(edit revision, ticket)
    :removed_set_key => gates.remove_key(edit revision, ticket)
    :removed_custom_key => owners.remove_key(edit revision, ticket)
  }
}

test "a key or an element is read back or refused" {
  route = each(KeyRoute.all)
  good = Ticket { seats: [Seat { row: 1 }] }
  var root = Revision.new(), child = root.fork()
  route.write(edit root, good)
  route.write(edit child, good)
  report = root.join_with_keys(child)
  listings = [
    tickets.get(root).keys(),
    tickets_by_day.get(root, 0).keys(),
    prices.merged_keys(report),
    scans.merged_keys(report),
    gates.merged_keys(report),
    owners.merged_keys(report),
  ]

  expect listings.flat_map(listing => listing) == [good]
  expect_refusal(() => {
    var revision = Revision.new()
    route.write(edit revision, Ticket { seats: [Seat { row: 0 }] })
  })
}

test "a key or an element that couldn't be read back can be looked for, and an element removed" {
  (taken, unreadable) = (Seat { row: 1 }, Seat { row: 0 })
  seats = SetVariable<Seat>.new("seats")
  seats_by_day = KeyedSet<Int, Seat>.new("seats by day")
  sales = KeyedCounter<Seat>.new("sales")
  var root = Revision.new()
  seats.add(edit root, taken)
  seats_by_day.add(edit root, 0, taken)
  sales.add(edit root, taken, 5)

  var task = root.fork()
  expect not seats.has(task, unreadable) and not seats_by_day.has(task, 0, unreadable)
  expect not sales.has_key(task, unreadable) and sales.get(task, unreadable) == 0
  seats.remove(edit task, unreadable)
  seats_by_day.remove(edit task, 0, unreadable)

  expect root.join(task) == Report { merged: [], adopted: ["seats", "seats by day"] }
  expect seats.get(root) == Set.of([taken]) and seats_by_day.get(root, 0) == Set.of([taken])
}
