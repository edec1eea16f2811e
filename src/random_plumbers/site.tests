// The real tower. The server knows only what the plumbers tell it of this.
import ../model { Tower }

pub data Site {
  tower: Tower,
  closed: List<Text> = [],   // the valves that really are
  leaking: List<Text> = [],  // those that really let water by when they're closed
}

pub fn Site.turn(edit self, valve: Str, is_closed: Bool) {
  @closed.retain(other => other != valve)
  if is_closed { @closed.push(valve) }
}

pub fn Site.mend(edit self, valve: Str) { @leaking.retain(other => other != valve) }

pub fn Site.dry_pipes(self) -> List<Text> {
  @tower.dry_pipes(@closed.filter(name => not @leaking.has(name)))
}
