# Reviews

## 9 January 2027, at 48ffab9

I drove the built site in Chromium, by mouse, keyboard and emulated touch, from 320 to 1,920 px wide.

- I played random games of all ten written cases and 48 circuit cases against a separate model, with refusals, withdrawals, Undo and Redo, and then followed the blunt hints. The boards, verdicts, pars, explanations, citations and the account's figures all agreed, and every game ended in a win at par. The slowest hint took 0.2 s.
- I made up circuit cases 1 to 99,999, and each day's from 2026 to 2036, in a native build of the rules. All of them ended, and none panicked. The page opened five of the slowest, and case 1943, in under half a second each. With 60 filings, one more took 0.3 s and reopening took 0.6 s.
- I also tried double clicks, scrolling during a drag, odd addresses, Back, two tabs, phones on their sides, damaged wins, and storage that's full or shut off.

I found no wrong verdict, figure or citation. The four bugs are all in the page's controls.

### Bugs, worst first

1. **A double click on Withdraw withdraws two filings.**
   - Input: in case 5 at 1440 by 900, have Re Tassels challenge Re Bouquet, Re Bouquet challenge Re Begonias, and Goose v. Hatter challenge Re Runoff. Double-click Withdraw on filing 1.
   - Right: only filing 1 goes, which wins at par and opens the opinion. The player chose no other filing, and a second Enter is already kept from withdrawing one.
   - Seen: Re Bouquet's filing goes too. The clerk's remark is left naming only that one, "Withdrawn: Re Bouquet challenges Re Begonias. 6 cast into doubt.", and no opinion opens. Undo brings it back. It's the same at 1920 by 1080 and 900 by 700, but not at 1366 by 768.
2. **On a phone, a tap on the middle of a knob can do nothing, after just one filing.**
   - Input: in case 7 at 360 px wide, have Re Cake challenge Re Eggs. Tap the middle of the brass knob on the arrow from Re Hatching to Re Birthdays, or drag from there.
   - Right: that challenge is picked up, as it was before the filing. README.md says that pressing or dragging a knob redirects it, and warns of overlapping knobs only at some 60 filings.
   - Seen: nothing is picked up, though the knob is in plain sight. It's the same at 320, 375 and 390 px. At 320 px, a tap 2 px left of the middle and 2 px below it, still on the brass, picks up Re Cake's challenge instead. A tap on the knob's upper right edge works. At 320 px, 2 of 20 daily cases also had such a knob after four random filings.
3. **The ← and → keys stop working after a click on Exhibit A.**
   - Input: at 1366 by 768, win case 1 by having Re Jack Frost challenge Re Drizzle. In the opinion, click the small chart, and press → or ←.
   - Right: a finding is picked out, as README.md and the caption under that very chart say.
   - Seen: nothing happens until the opinion's text is clicked. The keys also do nothing once Tab has moved on to the opinion's buttons.
4. **The button that dismisses a failed save can hardly be read.**
   - Input: with the browser's storage full, win case 1 at 390 by 700.
   - Right: the notice "Your changes couldn't be saved on this device" has a button that can be read.
   - Seen: "Dismiss" is white on cream. The notice covers both "Back to the chart" and "Next case" until it's dismissed, so that button is the way on. It's as faint on a desktop, with storage shut off.

### For the owner to decide

- **Should a reload stay on a case that has been won before?** Open the page with no case in its address, win case 1 over par, go back to the chart, Undo, and reload. Case 2 opens. Case 1's filing is kept, but a player who was trying for par has to find it again in the docket.
- **Should one damaged win cost all the others?** With the saved wins edited to `{"fewest_filings":{"fez":2,"crown":-4}}`, the next win replaces them all, and the good one for the fez goes too. The old text is set aside in storage, where a player can't get at it. I found no way for the page to do such damage itself.
