// The room's rules. Each change returns the messages that it causes, and uses no port.
import ./command { Command }
import ./picture
import ./race { Board }

pub const max_people = 100

pub data Message { to: List<Text>, text: Text }

pub table Refusal | words: Str {
  name_taken      | "That name is taken."
  room_full       | "The room is full."
}

pub type Room { people: Set<Text> = Set(), board: Board = Board() }

pub fn Room.new() -> Room { Room {} }

fn Room.to_everyone(self, text: Str) -> Message { Message { to: @people.keys(), text } }

fn to_one(name: Str, text: Str) -> Message { Message { to: [name], text } }

pub fn Room.join(edit self, name: Str) -> List<Message> {
  if @people.has(name) { fail Refusal.name_taken }
  if @people.size >= max_people { fail Refusal.room_full }
  arrival = @to_everyone("{name} joins the gallery.")
  @people.add(name)
  [arrival, to_one(name, "Welcome, {name}.")]
}

pub fn Room.leave(edit self, name: Str) -> List<Message> {
  @people.swap_remove(name)
  [@to_everyone("{name} leaves.")]
}

pub fn Room.obey(edit self, name: Str, command: Command) -> List<Message> {
  match command {
    :look => [to_one(name, picture.draw(@board))]
    :who => [to_one(name, @people.keys().sorted().join("\n"))]
  }
}
