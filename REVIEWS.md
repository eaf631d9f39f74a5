# Reviews

## 2027-01-08, after further terms (d812c71)

**No bug found.** Five things are listed below for the owner to decide.

### What was tried

All of it was on the built page in Chromium, and most with its frames stepped by a script.

- A separate model of the rules, given each of the 72 elections' flocks, played every bleat that can
  be made. Every dog has its 0.4 s chance, and the closed buildings are those that nothing reaches.
- 392 random polls (675 bleats), from the paddock to a quota of 60, agreed with that model on the
  cards, early or late, the recount's key and tallies, and the saved terms, score and best.
- The ticket's cases 1 to 4, two tabs, going back to a tab that had missed a result, full storage
  (the page warns), a save cut short (a new game, with the old text set aside) and 10^9 further terms.
- Held keys, double clicks and taps, and presses outside a dialog. The clerk's longest lines fit at
  twelve sizes from 320 by 568 up. The flower at 60, with "Now!" on offer, ran at 59 frames a second,
  and at 15 with the processor slowed four times.

Sound, a real phone, a screen reader and other browsers weren't tried.

### For the owner to decide

Times are from a reload.

1. **A double click on a dialog's button also bleats.** At 1280 by 800, open the record, choose Start
   over and double-click Dissolve. The second press lands on the field, and about 5 s later the new
   career has elected the Old Dog, with a breath on its score, so it can't be a perfect six. A double
   tap on Keep bleating, Understood or Cancel spends a breath too, at 390 by 844 and 844 by 390, and
   commits you to your dog. Only the recount's Close is promised not to. Should they all be?
2. **Further terms make the Poodle's flower easier.** The heads stay up longer there, as README.md
   says, and that more than makes up for the quota. By the model, a first bleat wins some dog a
   mandate at 17% of moments at 48, and at 22% to 26% at every quota from 52 to 60. The Old Dog has
   0.5 s of winning moments in two laps at 48, and 1.64 s at 60. The other four formations are all
   harder at 60 than at 48. Is that the rise that you wanted?
3. **On a later bleat, the band can elect a rival.** In the paddock with the Collie in office, back
   the Puppy and bleat at once, which gives the Old Dog 12. At 20.6 s the Puppy is on the band, over
   the words BLEAT WITH YOUR DOG ON THE BAND. That bleat elects the Old Dog, 17 to 15. "Now!" rightly
   stays dark, but the farmyard and the parish hall usually offer only the band. Should the band allow
   for the votes that are in, or go away when your dog is behind?
4. **A tab left open on the game from before further terms erases them.** With two further terms
   saved, open a second tab on the build of 78a227a, back the Dachshund there and bleat at 22.5 s.
   The saved career loses its terms, and the present game's tab drops from 52 to 48 without a word.
   Going back to that build would risk the same. It matters only if that build was ever published.
5. **The clerk asks for votes when your dog can't win.** In parliament at 48 with the Poodle in
   office, back the Collie, and bleat at 0.1 s and 33.4 s. Two rivals have 63 each, and the clerk says
   "The Collie needs 64 more.", which no last bleat can win it. README.md says that the poll stays
   open, but the player isn't told that it's lost.
