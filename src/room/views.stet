// The commands that change nothing, and how much of each answer the champion gets.
part of room

// Spectators talk about how to vote, so the champion never hears them.
fn Room.say(self, name: Str, remark: Str) -> Message {
  text = "<{name}> {remark}"
  if @stage.champion == name { @to_everyone(text) } else { @to_gallery(text) }
}

fn Room.look(self, name: Str, now: MonotonicTime) -> Text {
  if not @stage.is_ballot_open() or not @voices.has(name) { return @stage.show(now) }
  counted = tally.count(@voices)
  standings = report.standings(@stage.board, counted)
  "{@stage.show(now)}\nSo far:\n{standings}\n{report.route(counted, name)}"
}

// Trust decides ballots, so only spectators see it. Only they see the line, too.
fn Room.who(self, asker: Str) -> Text {
  names = @stage.ranking()
  if not @voices.has(asker) { return names.map(name => @stage.introduce(name)).join("\n") }
  var entries = names.map(name => match @voices.get(name) {
    some(voice) if not voice.trusts.is_empty() =>
      "{@stage.introduce(name)}; trusts {voice.trusts.join(", ")}"
    else => @stage.introduce(name)
  })

  if not @line.is_empty() { entries.push("In line for the seat: {@line.join(", ")}") }
  entries.join("\n")
}

fn Room.review(self, asker: Str) -> Text {
  if @stage.review.is_empty() { fail Refusal.nothing_to_review }
  @stage.summary(asker)
}

fn Room.review_ballot(self, wanted: Int?) -> Text {
  if @stage.review.is_empty() { fail Refusal.nothing_to_review }
  number = wanted else fail Refusal.no_such_ballot
  if not 1 <= number <= @stage.review.size { fail Refusal.no_such_ballot }
  @stage.show_ballot(number - 1)
}
