// Reads what players type. Nothing else looks at a client's bytes.

const max_name_size = 16

pub type Command = look | who

// A line that can't be understood, and what to tell whoever typed it.
pub data Mistake { hint: Text }

// Names appear in everyone's output, so they're kept too plain to pass for anything else.
pub fn parse_name(word: [u8]) -> Text {
  name = word.trim().utf8_lossy().lower_ascii()
  starts_well = name.bytes.first() is some(first) and first.is_letter()
  is_plain = name.bytes.all(byte => byte is 'a'..='z' | '0'..='9' | '_' | '-')
  if not starts_well or not is_plain or name.size > max_name_size {
    fail Mistake {
      hint: "A name is up to {max_name_size} of a-z, 0-9, _ and -, and starts with a letter.",
    }
  }

  name
}

pub fn parse(line: [u8]) -> Command {
  match line.utf8_lossy().lower_ascii().words().list() {
    ["look"] => :look
    ["who"] => :who
    else => fail Mistake { hint: "That isn't a command." }
  }
}

expect parse_name(" Ann-2 ") == "ann-2"
expect parse_name("a".repeat(16)).size == 16
expect parse_name(each("", "9", "ann bob", "<ann>", "zoë", "a".repeat(17))) fails Mistake { .. }
expect parse(" WHO ") == :who
expect parse("who else") fails Mistake { .. }
