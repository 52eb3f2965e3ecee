// Everything that's saved about one event.
import json { Json }
import ./roster { Roster }
import ./targets { Targets }

pub data Tournament is Json {
  name: Text = "",
  roster: Roster,
  targets: Targets = Targets {},
  is_sample: Bool = false,
}
