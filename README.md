# The Baas Have It

The Baas Have It is a game of timing that you play in a browser. You are one sheep with one button,
and it bleats. A neighbor whose head is up passes your cry on, and a grazer lets it die. Every sheep
that cries has a vote, which goes to whichever sheepdog is standing on a distant rock when the sound
gets there. You have three breaths in which to elect your dog. The winner then herds everyone into
its own idea of order, and that's the next election. It's all drafted in white on blueprint blue, on
a 2D canvas.

## Running it

The game is written in Stet, whose pages are experimental. Run this from the top of the project, and
open the address that it prints.

    stet run --watch

These check the game. The page tests need Chromium, and the script in test/ needs Python too.

    stet prove
    stet test --scripts

`stet release` proves it, tests it, and writes the site to site/dist.

## Winning the first election

1. A new game opens in the paddock. You're the solid white sheep, and your dog is the Collie, which
   needs 14 votes.
2. Watch the Collie leave the rock and walk round the track, which is marked in seconds. Your voice
   takes 3.7 s to get to the rock, so you have to bleat well before the Collie is back on it.
3. About six seconds in, your neighbors look up, the Collie steps onto the band on the track, and
   the button says "Now!". Press **Space**, click **Bleat** or tap the field.
4. The cry swells through the flock. A bleat at 6.4 s is stamped THE BAAS HAVE IT, over COLLIE
   ELECTED · 26 VOTES, and the Collie herds you into the farmyard.

If you let the moment pass, it comes round again 18 s later. If you miss, the clerk says how early
or late you were, and **R** opens a recount. **M** mutes the game, and **?** opens the notes.

## The main rules

**A bleat** spreads from neighbor to neighbor. A sheep takes up the cry just when its head is up as
the sound comes, and then votes once. Its vote goes to whoever is on the rock when its voice gets
there, and is spoiled if the rock is bare, between two dogs. Barns echo a cry, and so does
parliament's dome, but neither has a vote.

**A poll** gives you three breaths, and their votes add up. You can bleat whenever it's open and no
bleat is in the air. A dog that leads and reaches the quota after a finished bleat has a mandate,
which closes the poll. If your breaths run out first, the leader takes office as a caretaker, and a
tie is held again. Every candidate can win every election with the right timing.

**Your dog** is given to you. Until your first bleat, a dog's card or its number key backs another.

**The flock rises** one venue when your dog wins a mandate, and there are six venues, from the
paddock to parliament. A rival or a caretaker takes office and herds you too, but the flock stays at
the same venue. Carrying parliament raises the dome, and after that you play for further terms.

**Your score** is the breaths of all the elections that you finished on the rise, so six is perfect.
Each result is saved in the browser.

**Help** comes from the band on the track and the "Now!" on the button, which show when to bleat.
They go as you rise, and come back if you lose.

## The fine points

### Sound and buildings

- A cry carries as far as its speaker's reach, or 50 units further to a barn. Sound takes 4 ms a
  unit, from middle to middle.
- A head is up for just the first part of each of its periods. The dogs stand in order, with the
  rock bare for 0.4 s between them.
- A barn holds a cry for 0.35 s, and the dome for 1.5 s. The dome hears only at the middle of the
  field, where the arrow from its sign, ECHO DOME, points.
- A building is closed exactly when no bleat of that election, at any moment, reaches it. That
  happens only in the Old Dog's gaps, to one of the senate's barns, and to two of parliament's and
  its dome. A closed barn is boarded up and says CLOSED. A closed dome says DOME CLOSED, and the
  clerk says so too.

### Polls and careers

- A bleat is finished once its last vote has been on the rock for 0.4 s.
- A poll has one quota, for every dog, from start to finish. The cards, the clerk, the band, "Now!"
  and that poll's recounts all go by it.
- Each dog has a chance of at least 0.4 s in which a first bleat wins it a mandate, and that comes
  round every two laps of the parade. A later bleat is sure of such a chance only if your dog isn't
  behind. The poll stays open even when your dog can no longer win it, since your last breath can
  still decide who herds next, so the clerk may ask for votes that can't be had.
- You keep your dog from one election to the next, until you win it a mandate. You're then given one
  afresh, and after a further term that may be the same dog again.

### The band and "Now!"

- The paddock has both, and the farmyard and the parish hall have only the band. Your setbacks are
  the elections since you last won your dog a mandate. At any venue, one setback brings back the
  band, and two bring back "Now!".
- The band is on the track on every other lap, when the heads are right for it. It lights up, over
  the words ON THE BAND, just while your dog's middle is on it and you can bleat. While it's unlit
  they read BLEAT WHEN THE BAND LIGHTS UP.
- A first bleat has your dog's usual band, which lasts at least 0.4 s. After each finished bleat,
  the band shrinks to the longest unbroken run of its usual moments at which a bleat would still win
  your dog a mandate, or the earliest such run on a tie. Even a dog that's behind keeps its band
  while that run lasts 0.4 s. If it's shorter there's no band, and on both laps the words read NO
  BAND: JUDGE IT YOURSELF.

### Early or late

After each finished bleat that doesn't win your dog a mandate, even one that closes the poll, the
clerk adds a remark such as "You were 0.2s late." or "You were 0.2s early." That's the smallest
move, in whole tenths of a second up to 2 s, that would have won it a mandate, counting the poll's
earlier bleats. A tie is called early. Moments when you couldn't have bleated count, since they come
round again, but moments between the tenths aren't tried, so a chance shorter than 0.1 s can be
missed. If no move wins, the clerk adds "No real chance came within 2s."

### The recount

**Recount**, or **R**, opens it at every venue, for free. Escape or Close closes it.

- It covers the latest poll in which you bleated, with that poll's flock and the dog that you backed
  then, until you bleat in the next election. It can't be opened while a bleat is in the air, or
  before there's been one. A reload, starting over or taking up another tab's career clears it, and
  closes it if it's open.
- Nothing done in it changes a vote, a breath, the clock, the career or the score.
- It opens at the end of the latest bleat, and you can pick any of that poll's bleats. It repeats
  that bleat's early or late.
- Each sheep, you included, has one of five marks. It voted for your dog, voted for a rival, spoiled
  its vote, was grazing whenever the cry or an echo came, or was never reached. The key always
  counts the whole bleat.
- The slider runs from the bleat to its last vote, and a mark is faint until the cry gets to its
  sheep. Play runs it from the start at half speed, silently.
- Earlier and Later move the bleat by 0.1 s, up to 2 s either way, and it's then lettered PROPOSED
  in place of AS BLEATED. Picking a bleat undoes the move. Moving or picking goes to the end of the
  bleat.
- The tallies and the mandate are those after the bleat shown, counting only the real bleats before
  it. A strip shows all 41 moments, which of them win, the real one and the one shown.

### Further terms

Once the dome is up, parliament goes on sitting. Each mandate that you win for your dog after the
one that raised the dome is a further term. A rival's mandate, a caretaker or a hung flock adds
none, and takes none away.

- Each term raises parliament's quota by 2, from the next election on, from 48 up to 60. The terms
  go on counting after that.
- The record counts them once the dome is up. They never change your score or your best.
- Where the usual flock would leave a dog without its 0.4 s chance at a raised quota, all the heads
  stay up longer, by the fewest tenths of a second that give every dog one. Nothing else about the
  flock changes. The heads are usually up for 1.1 s. They stay up longer in the Collie's rings from
  a quota of 50, reaching 1.8 s at 60, and in the Puppy's spiral from 56, reaching 1.3 s. In the
  Poodle's flower they do so from 52, reaching 2 s, which makes it easier from there on than at 48.

### Saving

- Your career is saved with its further terms, and one from before there were any opens with none.
  Starting over clears the career and its terms, and keeps your best score.
- A reload starts the present election afresh, with fresh breaths and a fresh choice of dog, and may
  give you another dog. So the score is your own, and is on trust.
- A different career saved by another tab also starts the election afresh. This tab takes that
  career up and never writes over it, unless you start over or both save within a few milliseconds.

### Presses, keys and dialogs

- A key, a finger, a pen or the mouse's main button bleats as it goes down, and spends one breath at
  most, however long it's held. Letting go never bleats, and sliding off takes nothing back. Enter
  on the button and a screen reader's click bleat too.
- Space works Recount whenever that button has the focus, and works Mute, The record or How to play
  if you reached it by the keyboard. It does so once a press, and doesn't bleat. After a click or a
  tap on one of those three, or after closing a dialog, Space bleats.
- The game waits while a dialog is open, and nothing that you press to open, work or close one
  bleats. The recount is a dialog too.
- For 0.5 s after a click or a tap closes a dialog, no click or tap bleats or backs another dog,
  however long it's then held. Keys still work at once, and so does a screen reader's click that
  looks like a key's.
- The notes and the record open at their tops, and keep their buttons in view while the rest
  scrolls. Enter or Space closes either as it opens.

### Forced colors

With forced colors, light or dark, everything that's drawn keeps its white ink on blue paper. Text
and buttons follow the theme.

## Known limits

- The game has been tried only in Chromium.
- A record that's left open can show the old dog's portrait beside the new dog's name, if Back takes
  up a career that another tab has replaced.
- The cards' portraits go blank if the browser's graphics are reset, though the field is drawn
  again.
- A browser font of 20 px or more can push the tools past the right edge, as in the county court at
  1280 by 800. The page scrolls sideways to them.
- A tab that's still on an older version of the game isn't allowed for, and can erase further terms.

## What's proved, and what's only tested

The proofs start from an election's flock and end at the state of the game. How the flock is made,
and how the page works the rules and shows them, are only tested. No proof here rules out a crash.

### Proved

These are proved of a bleat.

- Each sheep votes at most once per bleat, and a building never does.
- A sheep votes only if the cry really reached it: it was listening when the sound came from a
  neighbor or a building that had cried earlier, and so on back to you.
- A sheep that's listening when a neighbor's cry comes has cried by then, and gets its vote.
- A vote goes to whoever is on the rock when that sheep's voice gets there.
- A cry's reach and speed, the buildings' delays, the heads' periods and the dogs' turns are as
  given under "Sound and buildings". A building is closed just when no bleat reaches it.

These are proved of a poll.

- A dog's tally is its votes that have landed, from each of your bleats once. It never goes down.
- A bleat is finished 0.4 s after its last vote lands, and no sooner.
- The poll closes exactly when a finished bleat leaves a dog with a mandate, or was your third.
  Until then you can bleat whenever no bleat is in the air, and afterward the result never changes.
- The winner has more votes than every other dog, and a dog that does is the winner.
- The quota doesn't change during the poll. Every dog's mandate goes by it, as do the rules for the
  band and "Now!", and that poll's recounts.
- A bleat at a "Now!", or up to 0.3 s after one, wins your dog a mandate. One just before may lose.
- A bleat while the band is lit wins your dog a mandate, whichever breath it is.
- The band starts as the usual one, shrinks and goes exactly as its rule says, counting every
  finished bleat.
- While you can bleat, the band is lit at just its own moments, as far as your dog's next turn. That
  every band ends before that turn, and that the page tells it when you can bleat, are only tested.

These are proved of a career.

- You can back any dog in the parade until your first bleat, and can't switch until another poll
  opens. When one election leads to the next you keep your dog, unless you've just won it a mandate.
- An election is recorded exactly once, as its poll closes. The next can't open before that, unless
  you reload, start over, or another tab saves a different career.
- The winner takes office. The flock rises one venue just when the dog that you backed has a
  mandate, until all six are carried.
- Your setbacks are counted as their rule says. That they bring back the band and "Now!" is only
  tested.
- You gain a further term just when the dog that you backed has a mandate in a poll that opened with
  the dome up. No result takes one away, and once the dome is up no result changes your score.
- Until the dome is up, a poll has its venue's usual quota and flock. After that its quota is 48,
  and 2 more for each further term that you had as it opened, up to 60.

These are proved of a recount.

- Every finished bleat has a recount, which uses that poll's flock, the dog that you backed and only
  the bleats before it. A poll's recounts are kept until a bleat of a later poll is finished, unless
  you reload, start over or take up another tab's career.
- Until you move it, the bleat is the very one that was counted. Once it's moved, its votes, the
  tallies and the mandate are those that you'd have got by bleating when that moment came round.
- Each sheep has the one mark of the five that's true of it. No building has a mark.
- Early or late is the smallest winning move, exactly as its rule says. A bleat is neither just when
  it won, or when no such move wins.
- No control inside the recount can bleat, back a dog, run the clock, open a poll, save a career or
  make a noise. That opening it doesn't bleat, and that the game waits behind it, are only tested.

### Checked as it runs

**Every candidate can win every election.** That's checked each time an election is made or its
quota is raised, by playing out bleats. It's proved that the check can't be skipped, and that it
leaves each of the venue's candidates at least 0.4 seconds in which a first bleat wins it a mandate.
It's also proved that the chance comes round again within two laps of the parade, and that a later
bleat in it wins too if the dog isn't behind. The check could fail, so a test makes all 72 elections
that there are: six formations at each of six venues, and at each of parliament's six raised quotas.

### Only tested

- Tests cover what goes into an election, which is the formations, the heads' rhythms, each voice's
  reach, the buildings and the venues' usual quotas. They check that no head jumps when the clock
  goes round, and that a raised quota changes only how long the heads stay up, by no more than it
  has to.
- They cover the page's controls and dialogs, including all of "Presses, keys and dialogs", and that
  working Mute spends no breath.
- They cover how the page passes on the time, declares a closed poll, and shows the tallies, the
  quota, the further terms and its words. That includes when help is offered, where the band is
  drawn, that it's drawn lit, and that the drawing and the clerk show just the closed buildings as
  closed.
- They cover when a recount opens and is cleared, that no press gets through it to the game, the
  clerk's early or late, the key's counts, the tallies, the strip, the slider and Play. They check
  that it fits at 390 by 844 and 844 by 390, as the clerk's longest line does.
- They cover saving, opening an older career, starting over, the best score, and keeping two tabs on
  one career.
- test/forced_colors.py checks, in pictures of the built page, that the drawings keep their colors
  when colors are forced.

Bleats and their marks in all 72 elections are also compared with a slow model that calls none of
the rules' code, as are a recount's 41 moves at the first two venues, and the bands in five polls. A
test pins the votes of every bleat that can be made at the usual quotas.

Tests read back pixels for the heads, the sheep that have cried, the dog on the rock, the band and
its light, the rays of "Now!", the plaque, the boards, the shape of each sheep's mark, and what's
drawn over YOUR DOG and THE ROCK. They also read the length of the buildings' signs, the band's
words and the stamp's. Another checks that the field's sign for the dome is clear of the sheep and
the nearest labels. The rest of the drawing, including its words, was checked by eye.

Tests check which noises a cry and its votes make, and it's proved that the game asks for your own
baa once with each bleat, but nobody has listened to them. A pen, two mouse buttons at once, and
sound starting after a first tap were checked by hand, with simulated input. No real screen reader
has been tried.

## The code

Everything is in site/src. The rules are in rules/, and are best read in this order.

| To see | Read |
|-|-|
| how a cry spreads, and becomes votes | cry.stet and bleat.stet |
| who wins, and whether one more bleat would | verdict.stet |
| what an election is | election.stet |
| why every dog can win it | band.stet and fairness.stet |
| where its flock comes from, and which buildings are closed | venue.stet, formation.stet, drafting.stet and earshot.stet |
| the clock, your breaths and the count | clock.stet and poll.stet |
| the recount, and its marks on the sheep | recount.stet and mark.stet |
| the rise, and one election's part in it | career.stet and sitting.stet |
| how the band shrinks and lights up, and when it's "Now!" | shrinking.stet and coaching.stet |

The page is built on them.

| To see | Read |
|-|-|
| the game's state, and what's saved | game.stet and minutes.stet |
| the page and its parts | app.stet, field.stet, ballot.stet, dialogs.stet and recounting.stet |
| what a click or a tap does | pressing.stet |
| what a key does | keys.stet |
| the time that passes between frames | frames.stet |
| the words and the sounds | clerk.stet, noises.stet and speaker.stet |
| the drawing | drawing/plan.stet, and then the rest of drawing/ |

A file's tests are beside it, and terms.tests plays further terms on the page. The page tests share
playing.tests, which opens and plays a game, and looking.tests, which reads its drawings back. The
slow model is rules/model.tests. Where it or a claim repeats a figure or a rule from the code,
that's so that one slip can't change both.

The page uses Stet's look, icons, dialogs, tooltips and shortcuts. It leaves out extra/data_table,
since the record, the key and the tallies are a few fixed lines with nothing to sort, and toasts,
since results belong on the drawing and in the clerk's line under it. The recount leaves out tabs,
which don't report picking the same bleat again, as undoing a move needs, and range_slider, which is
for two thumbs.
