# Reviews

The owner has settled all that these two reviews raise. README.md gives the rules that came of it,
and the known limits.

## 2027-01-08, after further terms (d812c71)

**No bug found.** Five things are listed below for the owner to decide.

### What was tried

All of it was on the built page in Chromium, and most with its frames stepped by a script.

- A separate model of the rules, given each of the 72 elections' flocks, played every bleat that can
  be made. Every dog has its 0.4 s chance, and the closed buildings are those that nothing reaches.
- 392 random polls (675 bleats), from the paddock to a quota of 60, agreed with that model on the
  cards, early or late, the recount's key and tallies, and the saved terms, score and best.
- The ticket's cases 1 to 4, two tabs, going back to a tab that had missed a result, full storage
  (the page warns), a save cut short (a new game, with the old text set aside) and 10^9 further terms.
- Held keys, double clicks and taps, and presses outside a dialog. The clerk's longest lines fit at
  twelve sizes from 320 by 568 up. The flower at 60, with "Now!" on offer, ran at 59 frames a second,
  and at 15 with the processor slowed four times.

Sound, a real phone, a screen reader and other browsers weren't tried.

### For the owner to decide

Times are from a reload.

1. **A double click on a dialog's button also bleats.** At 1280 by 800, open the record, choose Start
   over and double-click Dissolve. The second press lands on the field, and about 5 s later the new
   career has elected the Old Dog, with a breath on its score, so it can't be a perfect six. A double
   tap on Keep bleating, Understood or Cancel spends a breath too, at 390 by 844 and 844 by 390, and
   commits you to your dog. Only the recount's Close is promised not to. Should they all be?
2. **Further terms make the Poodle's flower easier.** The heads stay up longer there, as README.md
   says, and that more than makes up for the quota. By the model, a first bleat wins some dog a
   mandate at 17% of moments at 48, and at 22% to 26% at every quota from 52 to 60. The Old Dog has
   0.5 s of winning moments in two laps at 48, and 1.64 s at 60. The other four formations are all
   harder at 60 than at 48. Is that the rise that you wanted?
3. **On a later bleat, the band can elect a rival.** In the paddock with the Collie in office, back
   the Puppy and bleat at once, which gives the Old Dog 12. At 20.6 s the Puppy is on the band, over
   the words BLEAT WITH YOUR DOG ON THE BAND. That bleat elects the Old Dog, 17 to 15. "Now!" rightly
   stays dark, but the farmyard and the parish hall usually offer only the band. Should the band allow
   for the votes that are in, or go away when your dog is behind?
4. **A tab left open on the game from before further terms erases them.** With two further terms
   saved, open a second tab on the build of 78a227a, back the Dachshund there and bleat at 22.5 s.
   The saved career loses its terms, and the present game's tab drops from 52 to 48 without a word.
   Going back to that build would risk the same. It matters only if that build was ever published.
5. **The clerk asks for votes when your dog can't win.** In parliament at 48 with the Poodle in
   office, back the Collie, and bleat at 0.1 s and 33.4 s. Two rivals have 63 each, and the clerk says
   "The Collie needs 64 more.", which no last bleat can win it. README.md says that the poll stays
   open, but the player isn't told that it's lost.

## 2027-01-08, a second look, where the first didn't (347e99e)

**Two small bugs, both in the dogs' portraits.** None was found in a vote, a score or a save. Five more
things are listed for the owner to decide, and the five above still stand.

### What was tried

All of it was on the built page in Chromium.

- The sound, by measuring what goes to the speakers. Full choruses in the paddock and in parliament
  peak at 0.84 and never clip. Mute and a recount's Play are silent.
- About 4,900 random keys, clicks, taps, waits and resizes, in four games. Nothing changed behind a
  dialog, every recount's key added up to its flock, and all 22 bleats on a "Now!" won.
- One bleat at 30 to 240 frames a second, with the same votes at each. Sixty rounds of bleating and
  opening dialogs, over which memory leveled off. Case 3 of the recount's ticket.
- Storage that's blocked outright, Back to a page that the browser had kept, a graphics reset, high
  contrast, larger fonts, Tab and the arrows, Caps Lock and other keyboard layouts.
- Where the band falls in all 36 usual elections and the 30 raised ones that have a dog in office,
  which is always on the track. Dissolve is never under Start over, at seven sizes.

Nobody has yet listened to it, or tried a real phone, a screen reader or another browser.

### Bugs

1. **The record can show the wrong dog's portrait.** Carry the paddock with the Collie, open the
   record, and go to another page in that tab. In a second tab, start over, back the Puppy and bleat
   at 2.9 s, which carries the paddock. Press Back in the first tab. It takes up the new career, so
   the row should show the Puppy. It reads "Puppy, 1 breath" beside a picture of the Collie.
2. **The cards lose their portraits when the browser's graphics are reset.** Open the senate, and end
   Chromium's GPU process (the review used `Browser.crashGpuProcess`). The whole page should be drawn
   again. The field is, and the game goes on, but all five portraits were still blank 5 s later.

### For the owner to decide

Times are from a reload.

1. **A dog can look as if it's on the band, and lose with a first bleat.** Only the point on the track
   under its middle counts, and nothing says so. At 1280 by 800, in the county court with the Old Dog
   in office and one setback, back the Collie. The band is on the bend, and is far smaller than the
   dog. At 9.9 s it's under the Collie's belly, and at 10.1 s it's between its legs. A bleat at either
   gets one vote, and one at 10.3 s wins. In the farmyard under the Old Dog, that dog's front paws are
   on the band at 8.7 s, and that's one vote too. Should the band show when the dog counts as on it?
2. **With a light high-contrast theme, the game is white on white.** Turn on forced colors with a light
   scheme, and open a new game. The paper turns white and the ink stays white. The band, the track,
   raised heads, your sheep and the dog on the rock all but vanish, as do a recount's strip and its
   key's symbols. A dark theme is playable. Should the drawing keep its blue paper?
3. **Space on The record, How to play or Mute bleats.** In a new game, press Tab twice and then Space.
   The record doesn't open. The bleat elects the Old Dog with 18 votes, and puts a breath on the score.
   Enter works, and a test asks for this after a click on Mute, but Space does work Recount. Should it
   work any button that was reached by Tab?
4. **One bleat wins every further term.** Finish a career with the dogs that you're given, and you're
   given the Old Dog after every term. Once it's in office, the election never changes. A bleat at
   22.5 s from the start of the herding won nine terms running with 71 votes, at every quota from 48
   to 60. Should the dog that you're given go on changing after the dome?
5. **A larger browser font pushes the tools off the screen.** In the county court at 1280 by 800, a
   default font of 20 px puts How to play past the right edge. At 24 px, Mute and The record go too,
   and the cards' words run into each other. The page scrolls sideways to them. Should it fit?
