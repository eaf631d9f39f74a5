// The 41 moments of a recount, side by side. Those that win are filled in.
import ./clerk
import ./rules/recount { Move, Recount, longest_move }

// How far it is from one moment to the next. The real one is at 0.
const pitch = 7
const end = pitch * longest_move

pub view Strip(recount: Recount, shown: Move) {
  <svg class="strip" viewBox="-148 0 296 60" role="img" aria-label={clerk.chances(recount)}>
    for move in -longest_move..=longest_move {
      <rect
        class.wins={recount.would_win(move)}
        x={F64(move * pitch) - 2.5}
        y="23"
        width="5"
        height="13"
      />
    }
    <path class="real" d="M0 39l4 7h-8Z"/>
    <text x="0" y="58">"REAL"</text>
    <path class="shown" d="M{shown * pitch} 20l4 -7h-8Z"/>
    <text x={shown * pitch / 2} y="8">
      "SHOWN"
      if shown != 0 {
        " {if shown < 0 { "−" } else { "+" }}{clerk.in_seconds(shown.abs())}"
      }
    </text>
    if shown != 0 { <path d="M0 11v9M0 13H{shown * pitch}"/> }
    <Dimension side={-1} word="EARLIER"/>
    <Dimension side={1} word="LATER"/>
  </svg>
}

// Measures from the real moment to one end of the strip.
view Dimension(side: Int, word: Str) {
  <path transform="scale({side} 1)" d="M7 44H{end}m0 -5v10M13 42L7 44l6 2M{end - 6} 42l6 2l-6 2"/>
  <text x={side * (end / 2 + 6)} y="58">"{clerk.in_seconds(longest_move)} {word}"</text>
}
