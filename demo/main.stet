// Surveys some chapters in parallel. Each chapter's task forks again, once for each of its lines.

import forkjoin { Counter, CustomVariable, ListVariable, Revision, SetVariable }

const words = Counter.new("words")
const animals = SetVariable<Text>.new("animals")
const questions = ListVariable<Text>.new("questions")
const longest_word = CustomVariable<Text>.new("longest word", "", keep_longer)

const chapters: List<Text> = [
  "the otter slid down the riverbank\nwhere had the heron gone?",
  "the heron stood perfectly still\na fox watched them both",
  "was the fox still hungry?\nnobody stayed to ask",
]

fn keep_longer(_base: Text, mine: Text, theirs: Text) -> Text {
  if theirs.size > mine.size { theirs } else { mine }
}

fn survey_line(edit revision: Revision, line: Str) {
  if line.ends_with("?") { questions.append(edit revision, line) }
  for word in line.trim_suffix("?").words() {
    words.add(edit revision, 1)
    if word is "otter" | "heron" | "fox" { animals.add(edit revision, word) }
    if word.size > longest_word.get(revision).size { longest_word.set(edit revision, word) }
  }
}

fn survey_chapter(edit revision: Revision, chapter: Str) {
  lines = chapter.lines()
  var forks = revision.fork_many(lines.size)
  forks.parallel_each((at, edit fork) => survey_line(edit fork, lines[at]))
  revision.join_all(forks)
}

fn main() {
  var book = Revision.new()
  var forks = book.fork_many(chapters.size)
  forks.parallel_each((at, edit fork) => survey_chapter(edit fork, chapters[at]))
  for at, report in book.join_all(forks) {
    merged = if report.merged.is_empty() { "nothing" } else { report.merged.join(", ") }
    Console.print("chapter {at + 1} merged {merged}")
  }

  Console.print("{words.get(book)} words, and the longest is {longest_word.get(book)}")
  Console.print("animals: {animals.get(book).keys().sorted().join(", ")}")
  Console.print("questions: {questions.get(book).join(" ")}")
}
