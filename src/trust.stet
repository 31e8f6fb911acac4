// Finds where a spectator's vote goes, by following chains of trust.
import ./race { Square }

// What one spectator has said: a vote in the open ballot, and whom they trust, best first.
pub data Voice { vote: Square? = none, trusts: List<Text> = [] }

// Returns the people that a spectator's vote passes through, from the spectator to someone who
// voted, or none if there's no such chain. The search is depth first, and skips any name that it
// has already tried. So a circle or a dead end falls back to the next name listed.
pub fn find_chain(voices: Map<Text, Voice>, spectator: Text) -> List<Text>? {
  require voices.has(spectator)

  var chain: List<Text> = [spectator], tried = Set<Text>()
  tried.add(spectator)
  while chain.last() is some(holder) {
    voice = voices[holder]
    if voice.vote is not none { return chain }
    if voice.trusts.first_where(name => voices.has(name) and not tried.has(name)) is some(next) {
      next_holder = copy next
      tried.add(next_holder)
      chain.push(next_holder)
    } else {
      _ = chain.pop()
    }
  }

  none
}
