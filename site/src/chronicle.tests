test "a leaf has all of its chapter, and names every subject" {
  chapter = each(Chapter.all)
  words = chapter.opening().words
  written = words.map(word => word.text).join(" ")
  expect "{chapter.initial()} {written}" == chapter.prose.replace("\n", " ")
  expect Subject.all.all(subject => words.any(word => word.names == subject))
  expect words.all(word => hand.width(word.text) < word.width * quarter_width)
}

test "a name is known with a capital, a comma or a plural" {
  expect word_for("Ivy").names == :vine and word_for("snails,").names == :road
  expect word_for("is").names is none
}

// Picked out of the chronicle by hand: the names of vines, towers, ponds, roads and islands.
table names_in(chapter: Chapter) -> List<Text> {
  :founding => ["vine ivy", "tower castle", "pond lake", "road snails lane", "island"]
  :war      => ["roses briars grapes", "turret castle tower", "moat pool", "snails road path", "isle"]
  :damp     => ["vine", "belfry castle", "puddle pond pond lake lake sea", "snail road", "island isle"]
  :garden   => ["rose garden ivy briar vine", "castle spire", "moat", "highway snail", "isle"]
  :cat      => ["ivy vines", "tower turret", "lake pool", "road snails", "island isle"]
}

test "just these words name each picture" {
  chapter = each(Chapter.all)
  words = chapter.opening().words
  for i, subject in Subject.all {
    naming = words.filter(word => word.names == subject)
    expect naming.map(word => bare(word.text)).join(" ") == names_in(chapter)[i]
  }
}
