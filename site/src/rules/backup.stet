// Reads a backup, which may have been edited by hand.
import json
import unicode
import ./lists { has_no_repeats }
import ./tournament { Tournament }

// Decoding tests the roster's claims, so a file that breaks a rule is refused.
pub fn read(text: Str) -> Tournament? {
  claim match json.try_decode<Tournament>(text) {
    some(decoded) => if is_unambiguous(decoded) { result == decoded } else { result is none }
    none => result is none
  }

  json.try_decode<Tournament>(text)
}

// No robot is in a match twice, and no two scouts share a name, even if one has left.
spec fn is_unambiguous(tournament: Tournament) -> Bool {
  has_no_repeats(tournament.roster.crew.scouts.map(scout => unicode.name_key(scout.name)))
    and every game in tournament.roster.schedule.matches { has_no_repeats(game.red + game.blue) }
}
