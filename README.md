# The Baas Have It

You are one sheep with one button. Time a bleat so that it swells through the flock and reaches a
distant rock while your sheepdog is standing on it. The winner herds everyone into its own idea of
order, and that's the next election. It's all drafted in white on blueprint blue, on a 2D canvas.

    stet run --watch    # serves the page, and prints its address
    stet test --scripts # the page tests need Chromium, and the script needs Python too
    stet release        # writes the site to site/dist

It's written in Stet, whose pages are experimental. It has been tried only in Chromium.

## Playing

Press **Space**, click **Bleat** or tap the field. A neighbor whose head is up passes the cry on,
and a grazer lets it die. The dogs' track is marked in seconds, for judging the delay.

- A key, a finger, a pen or the mouse's main button bleats as it goes down, and spends one breath at
  most, however long it's held. Letting go never bleats, and sliding off takes nothing back. Enter on
  the button and a screen reader's click bleat too.
- For 0.5 s after a click or a tap closes a dialog, no click or tap bleats or backs another dog,
  however long it's then held. Keys still work at once, and so does a screen reader's click that
  looks like a key's.
- You're given a dog to back. Until your first bleat, a card or a number key picks another.
- You have three breaths an election, and their votes add up. Votes that find the rock bare, between
  two dogs, are spoiled.
- A dog that leads and reaches the quota has a mandate, which ends the election. If it's your dog,
  the flock rises a venue. There are six, from the paddock to parliament.
- If your breaths run out, the leader takes office as a caretaker. A tie is held again.
- A later bleat is sure of a chance to win only if your dog isn't behind. The poll stays open even
  when your dog can no longer win it, since your last breath can still decide who herds next. The
  clerk may then ask for votes that can't be had.
- Barns echo a cry, and so does parliament's dome. Neither has a vote. The dome hears only at the
  middle of the field, where the arrow from its sign, ECHO DOME, points.
- A building that no bleat can reach is closed. A closed barn is boarded up and says CLOSED. A closed
  dome says DOME CLOSED, and the clerk says so too. That happens only in the Old Dog's gaps, to one
  of the senate's barns, and to two of parliament's and its dome.
- At first a band on the track and a "Now!" on the button show when to bleat. They go as you rise,
  and come back if you lose. The band is there on every other lap, when the heads are right for it.
- The band lights up, over the words ON THE BAND, just while your dog's middle is on it and you can
  bleat. While it's unlit they read BLEAT WHEN THE BAND LIGHTS UP.
- After each finished bleat, the band shrinks to the longest unbroken run of its usual moments at
  which a bleat would win your dog a mandate, or the earliest such run on a tie. If that's under
  0.4 s there's no band, and on both laps its words read NO BAND: JUDGE IT YOURSELF. Being behind
  isn't enough to lose it.
- Your score is the breaths of all the elections that you finished on the rise. Six is perfect.
- A reload gives fresh breaths and a fresh choice of dog. The score is your own, and is on trust.

Space works Mute, The record or How to play if you reached it by the keyboard, once a press, and then
doesn't bleat. After a click or a tap on one, or after closing a dialog, Space bleats.

**M** mutes, and **?** opens the notes. Each result is saved in the browser, and a reload starts the
present election afresh. So does a different career saved by another tab, which this one then
takes up and never writes over, unless you start over or both save within a few milliseconds.

With forced colors, light or dark, everything that's drawn keeps its white ink on blue paper. Text
and buttons follow the theme.

The notes and the record open at their tops, and keep their buttons in view while the rest scrolls.
Enter or Space closes either as it opens.

### Further terms

Once the dome is up, parliament goes on sitting, and each mandate that you win for your dog is a
further term. The mandate that raises the dome isn't one. A rival's mandate, a caretaker or a hung
flock adds none, and takes none away.

- Each raises parliament's quota by 2, from the next election on, from 48 up to 60. The terms go on
  counting after that.
- A poll has one quota, for every dog, from start to finish. The cards, the clerk, the band and "Now!"
  all go by it, and a recount goes by that of the poll that it covers.
- The record counts them once the dome is up. They never change your score or your best.
- They're saved with the career, and starting over clears them. A career from before there were any
  opens with none.
- Every candidate can still win. Where the usual flock would leave a dog without its 0.4 s chance at
  a raised quota, all the heads stay up longer, by the fewest tenths of a second that give every dog
  one. That happens in the Collie's rings from 50, the Poodle's flower from 52 and the Puppy's spiral
  from 56. They're usually up for 1.1 s, and at 60 that becomes 1.8 s, 2 s and 1.3 s. Nothing else
  about the flock changes. The longer heads make the flower easier from 52 than it is at 48.
- You may be given the same dog after each further term.

### Early or late

After each finished bleat that doesn't win your dog a mandate, even one that closes the poll, the
clerk adds "You were 0.2s late." or "You were 0.2s early." That's the smallest move, in whole tenths
of a second up to 2s, that would have won it a mandate, counting the poll's earlier bleats. A tie is
called early. Moments when you couldn't have bleated count, since they come round again. If no move
wins, the clerk adds "No real chance came within 2s."

### The recount

**Recount**, or **R**, opens it at every venue, for free. Escape or Close closes it.

- It covers the latest poll in which you bleated, with that poll's flock and the dog that you backed
  then, until you bleat in the next election. It can't be opened while a bleat is in the air, or
  before there's been one. A reload, starting over or taking up another tab's career clears it, and
  closes it if it's open.
- The game waits while it's open. Nothing done in it changes a vote, a breath, the clock, the career
  or the score. Nothing pressed to open, work or close it bleats, so Space opens it when the Recount
  button has the focus.
- It opens at the end of the latest bleat, and you can pick any of that poll's bleats. It repeats
  that bleat's early or late.
- Each sheep, you included, has one of five marks: voted for your dog, voted for a rival, spoiled its
  vote, was grazing whenever the cry or an echo came, or was never reached. The key always counts the
  whole bleat.
- The slider runs from the bleat to its last vote, and a mark is faint until the cry gets to its
  sheep. Play runs it from the start at half speed, silently.
- Earlier and Later move the bleat by 0.1s, up to 2s either way, and it's then lettered PROPOSED in
  place of AS BLEATED. Picking a bleat undoes the move. Either one goes to the end of the bleat.
- The tallies and the mandate are those after the bleat shown, counting only the real bleats before
  it. A strip shows all 41 moments, which of them win, the real one and the one shown.

### Known limits

- A record that's left open can show the old dog's portrait beside the new dog's name, if Back takes
  up a career that another tab has replaced.
- The cards' portraits go blank if the browser's graphics are reset. The field is drawn again.
- A browser font of 20 px or more can push the tools past the right edge, as in the county court at
  1280 by 800. The page scrolls sideways to them.
- A tab that's still on an older version of the game isn't allowed for, and can erase further terms.

## The rules that it keeps

### Proved

These are proved of the game's rules. How the page works them and shows them is only tested, and no
proof here rules out a crash.

A bleat:

- Each sheep votes at most once per bleat, and a building never does.
- A sheep votes only if the cry really reached it: it was listening when the sound came from a
  neighbor or a building that had cried earlier, and so on back to you.
- A sheep that's listening when a neighbor's cry comes has cried by then, and gets its vote.
- A vote goes to whoever is on the rock when that sheep's voice gets there.
- A cry carries as far as its speaker's reach, or 50 units further to a barn. Sound takes 4 ms a
  unit, from middle to middle. A barn holds a cry for 0.35 s, and the dome for 1.5 s.
- A building is closed exactly when no bleat of that election, at any moment, reaches it.
- A head is up for just the first part of each of its periods. The dogs stand in order, with the
  rock bare for 0.4 s between them.

A poll:

- A dog's tally is its votes that have landed, from each of your bleats once. It never goes down.
- A bleat is finished once its last vote has been on the rock for 0.4 s, and no sooner.
- The poll closes exactly when a finished bleat leaves a dog with a mandate, or was your third.
  Until then you can bleat whenever no bleat is in the air, and afterward the result never changes.
- The winner has more votes than every other dog, and a dog that does is the winner.
- A bleat at a "Now!", or up to 0.3 s after one, wins your dog a mandate. One just before may lose.
- A bleat while the band is lit wins your dog a mandate, whichever breath it is.
- While you can bleat, the band is lit at just its own moments, as far as your dog's next turn. That
  every band ends before that turn, and that the page tells it when you can bleat, are only tested.
- A first bleat always has its usual band, of at least 0.4 s. After that, the band is the longest
  unbroken run of the usual moments that win, counting every finished bleat, and the earliest on a
  tie. There's none just when no such run lasts 0.4 s.

A career:

- You can back any dog in the parade until your first bleat, and can't switch until another poll
  opens. When one election leads to the next you keep your dog, unless you've just won it a mandate.
  A reload may give you another.
- An election is recorded exactly once, as its poll closes. The next can't open before that, unless
  you reload, start over, or another tab saves a different career.
- The winner takes office. The flock rises one venue just when the dog that you backed has a
  mandate, until all six are carried.
- Your setbacks are the elections since you last won your dog a mandate. That they bring back the
  band and "Now!" is only tested.

Further terms:

- You gain one just when the dog that you backed has a mandate in a poll that opened with the dome
  up. No result takes one away. Once the dome is up, no result changes your score.
- Once the dome is up, a poll's quota is 48, and 2 more for each further term that you had as it
  opened, up to 60. It doesn't change during the poll. Every dog's mandate goes by it, as do the rules
  for the band and "Now!", and that poll's recounts.
- Until the dome is up, a poll has its venue's usual quota and flock.

A recount:

- Every finished bleat has a recount, which uses that poll's flock, the dog that you backed and only
  the bleats before it. A poll's recounts are kept until a bleat of a later poll is finished, unless
  you reload, start over or take up another tab's career.
- Until you move it, the bleat is the very one that was counted. Once it's moved, its votes, the
  tallies and the mandate are those that you'd have got by bleating when that moment came round.
- Each sheep has the one mark of the five that's true of it. No building has a mark.
- Early or late is the smallest move, in whole tenths of a second up to 2 s, that would have won your
  dog a mandate. A tie is early. A bleat is neither just when it won, or when no such move wins.
  Moments between the tenths aren't tried, so a chance shorter than 0.1 s can be missed.
- No control inside the recount can bleat, back a dog, run the clock, open a poll, save a career or
  make a noise. That opening it doesn't bleat, and that the game waits behind it, are only tested.

### Checked as it runs

**Every candidate can win every election.** That's checked each time an election is made or its quota
is raised, by playing out bleats. It's proved that the check can't be skipped, and that it leaves
each of the venue's candidates at least 0.4 seconds in which a first bleat wins it a mandate. It's
also proved that the chance comes round again within two laps of the parade, and that a later bleat
in it wins too if the dog isn't behind. The check could fail, so a test makes all 72 elections that
there are: six formations at each of six venues, and at each of parliament's six raised quotas.

### Only tested

The proofs start from an election's flock and end at the state of the game. On either side of them,
these are only tested:

- What goes into an election: the formations, the heads' rhythms, each voice's reach, the buildings
  and the venues' usual quotas. So is that no head jumps when the clock goes round, and that a raised
  quota changes only how long the heads stay up, by no more than it has to.
- What the page does with the rules: the controls, passing on the time, declaring a closed poll,
  showing the tallies, the quota and the further terms, and its words. That includes when help is
  offered, where the band is drawn, and that it's drawn lit. It also includes that a press bleats
  once, as it goes down, that the drawing and the clerk show just the closed buildings as closed,
  and where a dialog opens.
- That no press that opens, works or closes a dialog, or works Mute, spends a breath. That includes
  the half second after a click closes a dialog, and what Space does on each tool.
- That the drawings keep their colors when colors are forced, which test/forced_colors.py checks in
  pictures of the built page.
- What the page does with a recount: when it opens and is cleared, that no press gets through it to
  the game, the clerk's early or late, the key's counts, the tallies, the strip, the slider and Play.
  So is that it fits at 390 by 844 and 844 by 390, as the clerk's longest line does.
- Saving, opening an older career, starting over, the best score, and keeping two tabs on one career.

Bleats and their marks in all 72 elections are also compared with a slow model that calls none of the
rules' code, as are a recount's 41 moves at the first two venues, and the bands in five polls. A
test pins the votes of every bleat that can be made at the usual quotas.

Tests read back pixels for the heads, the sheep that have cried, the dog on the rock, the band and
its light, the plaque, the boards, the length of the buildings' signs and of the band's words, the
shape of each sheep's mark, and what's drawn over YOUR DOG and THE ROCK. Another checks that the
field's sign for the dome is clear of the sheep and the nearest labels. The rest of the drawing,
including its words, was checked by eye. A test checks which noises are made, but nobody has
listened to them.

A pen, two mouse buttons at once, and sound starting after a first tap were checked by hand, with
simulated input. No real screen reader has been tried.

## The code

In site/src, rules/ has the proved rules, which are best read from cry.stet to bleat, election,
poll, mark, recount, band, career, sitting and coaching. drawing/ draws them, game.stet holds the
state, app.stet is the page, and recounting.stet is the recount's sheet. Where a claim or
model.tests repeats a figure from the code, that's so that one slip can't change both.

It uses Stet's look, icons, dialogs, tooltips and shortcuts. It leaves out extra/data_table, since
the record, the key and the tallies are a few fixed lines with nothing to sort, and toasts, since
results belong on the drawing and in the clerk's line under it. The recount leaves out tabs, which
don't report picking the same bleat again, as undoing a move needs, and range_slider, which is for
two thumbs.
