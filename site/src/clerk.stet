// What the clerk of the election says about it.
import ./rules/bleat { Bleat, votes_for }
import ./rules/dog { Dog }
import ./rules/election { Election }
import ./rules/poll { Poll }
import ./rules/recount { Move, Recount, Timing, longest_move }
import ./rules/verdict { Verdict }

// The first two go on the stamp.
pub data Declaration { heading: Text, small_print: Text, speech: Text }

pub fn declare(verdict: Verdict, poll: Poll, backed: Dog) -> Declaration {
  winner = verdict.winner() else return Declaration {
    heading: "A hung flock",
    small_print: "Revise and resubmit",
    speech: "Nobody came first, so the election will be held again.",
  }

  votes = votes_for(poll.votes(), winner).with_noun("vote")
  (heading, speech) = if verdict is :caretaker(_) {
    (
      "Caretaker only",
      "The {winner.title} scrapes in with {votes}. That's no mandate, so the flock doesn't rise.",
    )
  } else if winner == backed {
    ("The baas have it", "The baas have it! Your {winner.title} has a mandate, with {votes}.")
  } else {
    (
      "Wrong dog",
      "You've elected the {winner.title}, with {votes}. The flock only rises for the dog you back.",
    )
  }

  Declaration { heading, small_print: "{winner.title} elected · {votes}", speech }
}

pub fn inaugurate(election: Election, backed: Dog) -> Text {
  dog = election.incumbent else return ""
  "The {dog.title} takes office, and herds the {election.venue.title} into {dog.order}."
    + " Your next candidate is the {backed.title}."
}

// The drawing, in words.
pub fn describe(election: Election) -> Text {
  order = election.incumbent?.order else "no particular order"
  "The {election.venue.title}: {election.venue.sheep} sheep in {order}."
    + " The rock is {delay_in_seconds(election)} away."
}

pub fn commentary(poll: Poll, backed: Dog) -> Text {
  if poll.flight is not none { return "The question is put…" }
  last = poll.counted.last() else return briefing(poll.election, backed)
  quota = poll.election.quota
  votes = poll.votes()
  to_beat = Dog.all.filter(dog => dog != backed).map(dog => votes_for(votes, dog)).max() else 0
  needed = max(quota, to_beat + 1) - votes_for(votes, backed)
  "{review(last, quota, backed)} The {backed.title} needs {needed} more."
}

fn briefing(election: Election, backed: Dog) -> Text {
  lesson = match election.venue {
    :paddock =>
      "Bleat as your neighbors look up. Votes go to whoever is on the rock when the sound arrives."
    :farmyard => "A barn has no vote, but it throws a cry back, a long way and a moment late."
    :parish => "More sheep now graze out of step, on principle. Bleat early in the wave."
    :county =>
      "Match the delay on the drawing to the seconds on the track. Later votes trail yours."
    :senate => "The senators look up only briefly, and the dogs don't linger."
    :parliament if is_dome_closed(election) =>
      "The dome is closed, since no cry can get to the middle."
    :parliament => "A cry that gets to the middle comes back off the dome to everyone, 1.5s later."
  }

  "Win the {backed.title} {election.quota} votes. {lesson}"
}

fn is_dome_closed(election: Election) -> Bool {
  election.voices.find_where(voice => voice.kind == :dome) is some(dome) and election.closed[dome]
}

// Says what went wrong with a bleat that didn't settle the election.
fn review(bleat: Bleat, quota: Int, backed: Dog) -> Text {
  (cast, won) = (bleat.votes.size, votes_for(bleat.votes, backed))
  if cast == 1 { return "Nobody seconded you: your neighbors were grazing." }
  if cast < quota { return "The cry died in the grass after {cast} sheep." }
  "{cast} sheep cried, but {if won == 0 { "none" } else { "only {won}" }} found your dog on the rock."
}

// What's added after a finished bleat, unless it won.
pub fn early_or_late(timing: Timing) -> Text? {
  match timing {
    :won => none
    :early(tenths) => "You were {in_seconds(tenths)} early."
    :late(tenths) => "You were {in_seconds(tenths)} late."
    :no_chance => "No real chance came within 2s."
  }
}

// Who has a mandate after the bleat that a recount shows.
pub fn finding(recount: Recount, move: Move) -> Text {
  who = match recount.mandate(move) {
    some(dog) => "{if dog == recount.backed { "your" } else { "the" }} {dog.title}"
    none => "no dog"
  }

  if move == 0 { return "{who[..1].upper_ascii()}{who[1..]} had a mandate." }
  "{moment(move)}, {who} would have a mandate."
}

// A recount's strip, in words.
pub fn chances(recount: Recount) -> Text {
  var winning = List<Text>()
  for move in -longest_move..=longest_move {
    if recount.would_win(move) { winning.push(moment(move)) }
  }

  "Winning moments: {if winning.is_empty() { "none" } else { winning.join(", ") }}."
}

fn moment(move: Move) -> Text {
  if move == 0 { return "as bleated" }
  "{in_seconds(move.abs())} {if move < 0 { "earlier" } else { "later" }}"
}

pub fn in_seconds(tenths: Int) -> Text { "{tenths / 10}.{tenths % 10}s" }

// How long your own voice takes to get to the rock, to the nearest tenth of a second.
pub fn delay_in_seconds(election: Election) -> Text {
  "{(F64(election.delay()) / 1000.0).to_fixed(1)}s"
}
