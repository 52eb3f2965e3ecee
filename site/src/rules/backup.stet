// Reads a backup, which may have been edited by hand.
import json
import unicode
import ./lists { has_no_repeats }
import ./tournament { Tournament }

// Decoding tests the roster's claims, so a file that breaks a rule is refused. The checks here
// aren't among those, since a day that's already saved has to open even if it has a repeat.
pub fn read(text: Str) -> Tournament? {
  claim match json.try_decode<Tournament>(text) {
    some(decoded) => if is_unambiguous(decoded) { result == decoded } else { result is none }
    none => result is none
  }

  found = try json.try_decode<Tournament>(text)
  names = found.roster.crew.scouts.map(scout => unicode.name_key(scout.name))
  if has_a_repeat(names) { return none }
  if found.roster.schedule.matches.any(game => has_a_repeat(game.red + game.blue)) { return none }
  found
}

fn has_a_repeat(items: [Text]) -> Bool {
  claim result == not has_no_repeats(items)

  for at, item in items {
    if items[..at].has(item) { return true }
  }

  false
}

// No robot is in a match twice, and no two scouts share a name, even if one has left.
spec fn is_unambiguous(tournament: Tournament) -> Bool {
  has_no_repeats(tournament.roster.crew.scouts.map(scout => unicode.name_key(scout.name)))
    and every game in tournament.roster.schedule.matches { has_no_repeats(game.red + game.blue) }
}
