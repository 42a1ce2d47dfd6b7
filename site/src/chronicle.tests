test "a leaf has all of its chapter, and names every subject" {
  chapter = each(Chapter.all)
  words = chapter.opening().words
  written = words.map(word => word.text).join(" ")
  expect "{chapter.initial()} {written}" == chapter.prose.replace("\n", " ")
  expect Subject.all.all(subject => words.any(word => word.names == subject))
  expect words.all(word => hand.width(word.text) < word.width * quarter_width)
}

test "a name is known with a capital, a comma or a plural" {
  expect word_for("Ivy").names == :vine and word_for("snails,").names == :road
  expect word_for("is").names is none
}
