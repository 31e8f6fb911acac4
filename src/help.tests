test "the help explains right, wrong and review" {
  for words in ["A move is right if", "Otherwise it's wrong.", "  review  ", "  review N  "] {
    expect text.contains(words)
  }
}

test "the help explains queue and unqueue" {
  for words in ["  queue  ", "  unqueue  "] { expect text.contains(words) }
}

expect text.contains("A race can't open with 5.")
