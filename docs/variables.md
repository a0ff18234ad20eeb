# Declaring and storing variables
[README.md](../README.md) introduces the four kinds of variable. This page gives the limits on their
names and types, which hold for [keyed variables](keys.md) too.

## Names
A variable is known by its name, so you can also declare one as you go, as in
`Counter.new("hits/{page}")`. Using one name with two kinds, shapes of type, initial values or merge
functions is a panic, and each use checks for that. Initial Sets or Maps that differ only in order
count as two values. The one exception is two merge functions that both carry a NaN: they can't be
told apart, so there's no panic, and the joining side's runs.

## Types
Values are stored as bytes, so a type of your own needs a line such as `Order is Bytes`. Code that
writes one that contains itself or skips a field is refused when you build. A `json.Tree` is the
exception, and can be stored if it's **at most 100 levels deep** and under 1 GiB.

## Values that can't be read back
**A write or a join panics if it would store something that can't be read back,** such as a deeper
document, or a value that its type's own `from_stand_in` or `read` refuses. That covers items,
elements, keys, custom values and a merge's answer, but not an initial value. The panic names the
variable, in a test or a `--dev` build: Stet keeps values out of other builds' panics. So check a
stranger's document first, by `document.is_within(json.max_size, 100)`, or store a `json.RawJson`,
which may be of any depth.

A value that's only looked for isn't checked. So you can read under a key that couldn't be stored,
or test for or remove such an element, and it just isn't there.
