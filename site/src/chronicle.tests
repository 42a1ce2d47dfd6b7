test "a leaf has all of its chapter, and names every subject" {
  chapter = each(Chapter.all)
  words = chapter.opening().words
  written = words.map(word => word.text).join(" ")
  expect "{chapter.initial()} {written}" == chapter.prose.replace("\n", " ")
  expect Subject.all.all(subject => words.any(word => word.names == subject))
  expect words.all(word => hand.width(word.text) < word.width * quarter_width)
}

test "a name is known with a capital, a comma or a plural" {
  expect word_for("Ivy").names == :vine and word_for("snails,").names == :road
  expect word_for("is").names is none
}

// Picked out of the chronicle by hand: the names of vines, towers, ponds, roads and islands.
table names_in(chapter: Chapter) -> List<Text> {
  :founding => ["vine ivy", "tower castle", "pond lake", "road snails lane", "island"]
  :war      => ["roses briars grapes", "turret castle tower", "moat pool", "snails road path", "isle"]
  :damp     => ["vine", "belfry castle", "puddle pond pond lake lake sea", "snail road", "island isle"]
  :garden   => ["rose garden ivy briar vine", "castle spire", "moat", "highway snail", "isle"]
  :cat      => ["ivy vines", "tower turret", "lake pool", "road snails", "island isle"]
}

test "just these words name each picture" {
  chapter = each(Chapter.all)
  words = chapter.opening().words
  for i, subject in Subject.all {
    naming = words.filter(word => word.names == subject)
    expect naming.map(word => bare(word.text)).join(" ") == names_in(chapter)[i]
  }
}

// The room that saved kingdoms have left for each word, in quarters, as one hex digit a word.
table room_left_for(chapter: Chapter) -> Str {
  :founding => "6965882a94546284275264586746a584263758543656456573565476658448"
  :war      => "97458767656395a57368465865375583846754575595774a79558357"
  :damp     => "7a5384275992757265562575648565455987585654832653752767a35557"
  :garden   => "93758665654b595758557595765b566777563576495858776556787"
  :cat      => "45554b526576758569584585785795677456526528665755365865855857"
}

// A full leaf that someone has saved won't reopen if a word is added or grows. To change a chapter
// in that way, first give Book.open_at a way to keep their pictures.
test "no chapter has outgrown the kingdoms that people have saved" {
  chapter = each(Chapter.all)
  (words, room) = (chapter.opening().words, room_left_for(chapter))
  expect words.size == room.size
  for i, word in words {
    expect room[i].to_digit(16) is some(most) and word.width <= most
  }
}
