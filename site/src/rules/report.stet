// What a scout thought of a robot in one match.
import json { Json }
import unicode

pub const max_rating = 5
pub const max_note = 200

pub type Rating = Int where 1 <= it <= max_rating
pub type Note = Text where it.char_count() <= max_note

// One with neither a rating nor a note is no report at all.
pub data Report is Json { rating: Rating? = none, note: Note = "" }

// Each part is changed alone, so that it can't overwrite what another tab did to the other.
pub type ReportChange = set_rating(Rating?) | set_note(Note)

pub fn Report.changed_by(self, change: ReportChange) -> Report {
  claim match change {
    :set_rating(rating) => result.rating == rating and result.note == @note
    :set_note(note) => result.note == note and result.rating == @rating
  }

  match change {
    :set_rating(rating) => Report { ..self, rating }
    :set_note(note) => Report { ..self, note }
  }
}

// What was typed, as one line with no spaces at its ends. It may still be too long for a note.
pub fn tidied(typed: Str) -> Text { unicode.trim(typed).lines().join(" ") }

expect tidied(" Fast\r\nand tall \n") == "Fast and tall"
expect tidied(" \n ") == ""
