// Reads what players type. Nothing else looks at a client's bytes.
import ./race { Square, track_length }

const max_name_size = 16
pub const max_trusted = 8
const review_hint = "Type review by itself, or with one ballot's number."

pub type Command =
  | help
  | say(Text)
  | look
  | who
  | review
  | review_ballot(Int?)  // This is none for a number that's too long for an Int.
  | play
  | queue
  | unqueue
  | resign
  | move(Square)
  | vote(Square)
  | unvote
  | trust(List<Text>)  // The list replaces the earlier one, and may be empty.
  | choose(Square)     // A bare number is the champion's move, or a spectator's vote.

// A line that can't be understood, and what to tell whoever typed it.
pub data Mistake { hint: Text }

// Names appear in everyone's output, so they're kept too plain to pass for anything else.
pub fn parse_name(word: [u8]) -> Text {
  name = word.trim().utf8_lossy().lower_ascii()
  starts_well = name.bytes.first() is some(first) and first.is_letter()
  is_plain = name.bytes.all(byte => byte is 'a'..='z' | '0'..='9' | '_' | '-')
  if not starts_well or not is_plain or name.size > max_name_size {
    fail Mistake {
      hint: "A name is up to {max_name_size} of a-z, 0-9, _ and -, and starts with a letter.",
    }
  }

  name
}

fn parse_square(word: Str) -> Square {
  if word.to_int() is some(number) and Square.of(number) is some(square) { return square }
  fail Mistake { hint: "A square is a number from 1 to {track_length}." }
}

// Any whole number will do, since only the room knows which of them name a ballot.
fn parse_ballot_number(word: Str) -> Int? {
  digits = word.strip_prefix("-") else word.trim_prefix("+")
  if digits.is_empty() or not digits.bytes.all(byte => byte.is_digit()) {
    fail Mistake { hint: review_hint }
  }

  word.to_int()
}

fn parse_trusted(words: [Str]) -> List<Text> {
  if not 1 <= words.size <= max_trusted {
    fail Mistake { hint: "Name 1 to {max_trusted} people, best first, or type untrust." }
  }

  var names = List<Text>()
  for word in words { names.push_unique(parse_name(word)) }
  names
}

// With a control character, a remark could redraw other people's screens or pass for the server's.
fn parse_remark(line: [u8]) -> Text {
  text = line.utf8() else fail Mistake { hint: "That isn't UTF-8 text." }
  start = text.lower_ascii().find_bytes("say") else panic("the line's first word is say")

  // The word may end at a tab or a comma, as well as at a space.
  remark = (text.slice(start + "say ".size, text.size) else "").trim()
  if remark.is_empty() { fail Mistake { hint: "Type say and then your words." } }
  if remark.char_list().any(char => char.is_unsafe_to_print()) {
    fail Mistake { hint: "You can't say control characters." }
  }

  remark
}

// Commands ignore case, and take a comma for a space.
fn normalize(line: [u8]) -> Text { line.utf8_lossy().lower_ascii().replace(",", " ") }

pub fn is_quit(line: [u8]) -> Bool { normalize(line).trim() == "quit" }

pub fn is_help(line: [u8]) -> Bool {
  (parse(line) == :help) catch Mistake(_) { false }
}

pub fn parse(line: [u8]) -> Command {
  text = normalize(line)
  words = text.words().list()
  match words {
    ["help" | "?"] => :help
    ["say", ..] => :say(parse_remark(line))
    ["look"] => :look
    ["who"] => :who
    ["review"] => :review
    ["review", number] => :review_ballot(parse_ballot_number(number))
    ["review", ..] => fail Mistake { hint: review_hint }
    ["play"] => :play
    ["queue"] => :queue
    ["unqueue"] => :unqueue
    ["resign"] => :resign
    ["move", square] => :move(parse_square(square))
    ["vote", square] => :vote(parse_square(square))
    ["unvote"] => :unvote
    ["untrust"] => :trust([])
    ["trust", ..] => :trust(parse_trusted(words[1..]))
    [square] if square.bytes.all(byte => byte.is_digit()) => :choose(parse_square(square))
    ["move" | "vote", ..] => fail Mistake {
      hint: "Give just the square that the stack starts from.",
    }
    else => fail Mistake { hint: "That isn't a command. Type help to list them." }
  }
}

expect parse_name(" Ann-2 ") == "ann-2"
expect parse_name("a".repeat(16)).size == 16
expect parse_name(each("", "9", "ann bob", "<ann>", "zoë", "a".repeat(17))) fails Mistake { .. }
expect parse(" WHO ") == :who
expect parse("vote 12") == :vote(12)
expect parse("trust Bob, ann bob") == :trust(["bob", "ann"])
expect parse("trust a b c d e f g h") == :trust(["a", "b", "c", "d", "e", "f", "g", "h"])
expect parse(each("trust", "trust ann 7", "trust a b c d e f g h i")) fails Mistake { .. }
expect parse(" SAY  Nine, Zoë! ") == :say("Nine, Zoë!")
expect parse(each("say\thi all", "say,hi all", "say, hi all", ", say hi all")) == :say("hi all")
expect parse(each("say", "say ", "say,", "say a\rb", "say \x1b[2J")) fails Mistake { .. }
expect parse(concat(["say ", [0xff]])) fails Mistake { .. }
expect parse("1") == :choose(1)
expect parse("REVIEW") == :review
expect parse(each("review 3", "review 03", "review +3")) == :review_ballot(3)
expect parse("review {"9".repeat(30)}") == :review_ballot(none)
expect parse("review {each("x", "1 1", "-", "1.5", "3rd", "-+1")}") fails Mistake { .. }
expect is_quit(each("quit", " QUIT ", "quit,"))
expect not is_quit(each("", "quit now", "say quit"))
expect is_help(each("help", " HELP, ", "?"))
expect not is_help(each("", "helper", "help me", "say help", "look"))

expect parse(
  each("who else", "vote", "vote 0", "move 13", "move x", "9".repeat(30))
) fails Mistake { .. }

test "no line makes the parser panic" (line: List<u8>) {
  _ = parse(concat([each("", "say ", "trust ", "vote ", "review "), line])) catch _ { return }
}

table Gap | text: Str {
  space   | " "
  tab     | "\t"
  comma   | ","
}

test "any spaces, tabs and commas around a command's words mean the same" (gap: List<Gap>) {
  plain = each(
    "quit",
    "help",
    "look",
    "who",
    "play",
    "queue",
    "unqueue",
    "resign",
    "5",
    "vote 8",
    "trust ann bob",
    "review",
    "review 3",
  )
  padding = gap.map(part => part.text).join("")
  line = "{padding}{plain.replace(" ", "{padding},")}{padding}"
  expect is_quit(line) == is_quit(plain)
  if not is_quit(plain) { expect parse(line) == parse(plain) }
}
