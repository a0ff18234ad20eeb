import system { FakeLog, FakeStdout }

test "the survey counts every line once, and keeps the book's order" {
  var stdout = FakeStdout.new()
  code = with Console = edit stdout, Log = FakeLog.new() { main() }
  expect code == 0
  expect stdout.out.utf8_lossy().lines() == [
    "chapter 1 merged nothing",
    "chapter 2 merged animals, longest word, words",
    "chapter 3 merged animals, longest word, questions, words",
    "30 words, and the longest is riverbank",
    "animals: fox, heron, otter",
    "questions: where had the heron gone? was the fox still hungry?",
  ]
}
