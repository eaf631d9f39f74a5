// The clock that the field and a recount's Play move by. It stops while the tab is hidden.

// A hidden tab gets no frames, so a longer gap than this counts as a pause.
const longest_frame = 250

// However slow the frames are, none of them jumps right over a dog's chance of 0.4 s.
claim longest_frame <= 400

pub type FrameClock { last_frame: F64 }

// Waits for a frame, and counts from there.
pub fn FrameClock.start() -> FrameClock {
  FrameClock { last_frame: (await Window.next_frame()).round() }
}

// Waits for the next frame, and gives the whole milliseconds since the last.
pub fn FrameClock.next(edit self) -> Size {
  now = (await Window.next_frame()).round()
  elapsed = (now - @last_frame).to_int_clamped(0, longest_frame)
  @last_frame = now
  elapsed
}
