// Each entry is a name and then its trust list. Those in `voters` have voted.
fn chain_in(entries: [Str], voters: Str, spectator: Str) -> Text {
  var voices = Map<Text, Voice>()
  for entry in entries {
    names: List<Text> = entry.words().map(word => "{word}")
    voices[names[0]] = Voice { trusts: names[1..] }
  }

  for voter in voters.words() { voices.get_or_insert(voter, Voice {}).vote = 8 }
  (find_chain(voices, spectator) else []).join(" ")
}

test "a direct vote overrides lent trust, at the start of a chain or in the middle" {
  expect chain_in(["ann bob"], "ann bob", "ann") == "ann"
  expect chain_in(["ann bob", "bob cy"], "bob cy", "ann") == "ann bob"
}

test "a long chain through a first name beats a short one through a second" {
  expect chain_in(["ann bob di", "bob cy"], "cy di", "ann") == "ann bob cy"
}

test "a dead end, or someone who isn't in the gallery, falls back to the next name" {
  expect chain_in(["ann bob gone cy", "bob"], "cy", "ann") == "ann cy"
}

test "a circle falls back to the next names listed" {
  circle: [Str; 3] = ["ann bob di", "bob cy", "cy ann"]
  expect chain_in(circle, "di", "ann") == "ann di"
  expect chain_in(circle, "di", "bob") == "bob cy ann di"
  expect chain_in(circle, "", "ann") == ""

  expect chain_in(["ann bob cy", "bob ann di"], "cy di", "ann") == "ann bob di"
  expect chain_in(["ann bob cy", "bob ann di"], "cy di", "bob") == "bob ann cy"
}

// The slow model tries every chain in order, and only remembers the one that it's on.
fn first_chain(voices: Map<Text, Voice>, so_far: [Text], name: Text) -> List<Text>? {
  if so_far.has(name) { return none }
  voice = try voices.get(name)
  var chain = copy so_far
  chain.push(name)
  if voice.vote is not none { return chain }
  for trusted in voice.trusts {
    if first_chain(voices, chain, trusted) is some(found) { return found }
  }

  none
}

type Person = Int where 0 <= it <= 7  // The last of these is never in the gallery.

test "the search agrees with trying every chain" (lists: [[Person?; 3]; 7], voters: [Person; 2]) {
  var voices = Map<Text, Voice>()
  for person, list in lists {
    voices["{person}"] = Voice {
      vote: if voters.any(voter => voter == person) { 8 } else { none },
      trusts: list.filter_map(entry => entry.map(trusted => "{trusted}")),
    }
  }

  for name, _ in voices {
    expect find_chain(voices, name) == first_chain(voices, [], name)
  }
}
