// Voices for the rules' tests to try a cry on.

pub fn voice_at(x: Int, kind: Kind, y: Int = 0, reach: Int = 100) -> Voice {
  Voice { place: Point { x, y }, kind, reach }
}

// They stand 100 units apart, so each is in earshot only of the next.
pub fn in_a_row(kinds: [Kind]) -> List<Voice> {
  List.filled_by(kinds.size, i => voice_at(100 * i, kinds[i]))
}
