# The Baas Have It

You are one sheep with one button. Time a bleat so that it swells through the flock and reaches a
distant rock while your sheepdog is standing on it. The winner herds everyone into its own idea of
order, and that's the next election. It's all drafted in white on blueprint blue, on a 2D canvas.

    stet run --watch    # serves the page, and prints its address
    stet test           # the page tests need Chromium
    stet release        # writes the site to site/dist

It's written in Stet, whose pages are experimental. It has been tried only in Chromium.

## Playing

Press **Space**, click **Bleat** or tap the field. A neighbor whose head is up passes the cry on,
and a grazer lets it die. The dogs' track is marked in seconds, for judging the delay.

- You're given a dog to back. Until your first bleat, a card or a number key picks another.
- You have three breaths an election, and their votes add up. Votes that find the rock bare, between
  two dogs, are spoiled.
- A dog that leads and reaches the quota has a mandate, which ends the election. If it's your dog,
  the flock rises a venue. There are six, from the paddock to parliament.
- If your breaths run out, the leader takes office as a caretaker. A tie is held again.
- Barns echo a cry, and so does parliament's dome. Neither has a vote.
- At first a band on the track and a "Now!" on the button show when to bleat. They go as you rise,
  and come back if you lose.
- Your score is the breaths that the whole rise took. Six is perfect.

**M** mutes, and **?** opens the notes. Each result is saved in the browser, and a reload starts the
present election afresh.

## The rules that it keeps

These are proved, for every call that returns:

- Each sheep votes at most once per bleat.
- A sheep votes only if the cry really reached it: it was listening when the sound came from a
  neighbor or a building that had cried earlier, and so on back to you.
- A sheep that's listening when a neighbor's cry comes has cried by then, and gets its vote.
- A vote goes to whoever is on the rock when that sheep's voice gets there.
- An election takes at most three breaths, and no bleat is lost or counted twice.
- The winner of a count has more votes than every other dog.
- The winner takes office, and the flock rises only on a mandate for the dog that you backed.

Those proofs share small helpers with the code, which are only tested: who is in earshot, how long
sound takes, when a head is up, and which dog is standing.

**Every candidate can win every election.** That's checked each time an election is made, by playing
out bleats. It's proved that the check can't be skipped, and that it leaves each candidate at least
0.4 seconds in which a first bleat wins it a mandate. The search for such an election could give up,
so a test makes all 36 that there are. That a missed chance comes round again is tested.

Also only tested are the formations, the coaching, the running tally, the controls, saving, and the
page's words. Tests read back pixels for the heads, the sheep that have cried, the dog on the rock,
the band and the plaque. The rest of the drawing, including its lettering, was checked by eye. A test
checks which noises are made, but nobody has listened to them.

## The code

In site/src, rules/ has the proved rules, which are best read from cry.stet to bleat, election, poll
and career. drawing/ draws them, game.stet holds the state, and app.stet is the page.

It uses Stet's look, icons, dialogs, tooltips and shortcuts. It leaves out extra/data_table, since
the record is a list of six fixed lines with nothing to sort, and toasts, since results belong on
the drawing and in the clerk's line under it.
