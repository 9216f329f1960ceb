# Reviews

## 9 January 2027, at 48ffab9

I drove the built site in Chromium, by mouse, keyboard and emulated touch, from 320 to 1,920 px wide.

- I played random games of all ten written cases and 48 circuit cases against a separate model, with refusals, withdrawals, Undo and Redo, and then followed the blunt hints. The boards, verdicts, pars, explanations, citations and the account's figures all agreed, and every game ended in a win at par. The slowest hint took 0.2 s.
- I made up circuit cases 1 to 99,999, and each day's from 2026 to 2036, in a native build of the rules. All of them ended, and none panicked. The page opened five of the slowest, and case 1943, in under half a second each. With 60 filings, one more took 0.3 s and reopening took 0.6 s.
- I also tried double clicks, scrolling during a drag, odd addresses, Back, two tabs, phones on their sides, damaged wins, and storage that's full or shut off.

I found no wrong verdict, figure or citation. The four bugs are all in the page's controls.

### Bugs, worst first

1. **A double click on Withdraw withdraws two filings.**
   - Input: in case 5 at 1440 by 900, have Re Tassels challenge Re Bouquet, Re Bouquet challenge Re Begonias, and Goose v. Hatter challenge Re Runoff. Double-click Withdraw on filing 1.
   - Right: only filing 1 goes, which wins at par and opens the opinion. The player chose no other filing, and a second Enter is already kept from withdrawing one.
   - Seen: Re Bouquet's filing goes too. The clerk's remark is left naming only that one, "Withdrawn: Re Bouquet challenges Re Begonias. 6 cast into doubt.", and no opinion opens. Undo brings it back. It's the same at 1920 by 1080 and 900 by 700, but not at 1366 by 768.
2. **On a phone, a tap on the middle of a knob can do nothing, after just one filing.**
   - Input: in case 7 at 360 px wide, have Re Cake challenge Re Eggs. Tap the middle of the brass knob on the arrow from Re Hatching to Re Birthdays, or drag from there.
   - Right: that challenge is picked up, as it was before the filing. README.md says that pressing or dragging a knob redirects it, and warns of overlapping knobs only at some 60 filings.
   - Seen: nothing is picked up, though the knob is in plain sight. It's the same at 320, 375 and 390 px. At 320 px, a tap 2 px left of the middle and 2 px below it, still on the brass, picks up Re Cake's challenge instead. A tap on the knob's upper right edge works. At 320 px, 2 of 20 daily cases also had such a knob after four random filings.
3. **The ← and → keys stop working after a click on Exhibit A.**
   - Input: at 1366 by 768, win case 1 by having Re Jack Frost challenge Re Drizzle. In the opinion, click the small chart, and press → or ←.
   - Right: a finding is picked out, as README.md and the caption under that very chart say.
   - Seen: nothing happens until the opinion's text is clicked. The keys also do nothing once Tab has moved on to the opinion's buttons.
4. **The button that dismisses a failed save can hardly be read.**
   - Input: with the browser's storage full, win case 1 at 390 by 700.
   - Right: the notice "Your changes couldn't be saved on this device" has a button that can be read.
   - Seen: "Dismiss" is white on cream. The notice covers both "Back to the chart" and "Next case" until it's dismissed, so that button is the way on. It's as faint on a desktop, with storage shut off.

### For the owner to decide

- **Should a reload stay on a case that has been won before?** Open the page with no case in its address, win case 1 over par, go back to the chart, Undo, and reload. Case 2 opens. Case 1's filing is kept, but a player who was trying for par has to find it again in the docket.
- **Should one damaged win cost all the others?** With the saved wins edited to `{"fewest_filings":{"fez":2,"crown":-4}}`, the next win replaces them all, and the good one for the fez goes too. The old text is set aside in storage, where a player can't get at it. I found no way for the page to do such damage itself.

## 9 January 2027, a second look, at ebf70ac

The code is as the first review found it, so its bugs still stand. I drove the built site in Chromium, where that review didn't look. Touch, high contrast, locales and midnight were emulated.

- I tried what follows a press: where the buttons, the focus and the scroll are after Undo, Start over, "Next case" and closing a dialog. I also tried shortcuts under dialogs, a held Enter, and Ctrl+Z on a Russian keyboard.
- I tried dark mode, high contrast, larger fonts, windows down to 320 by 256, nine pairs of locale and time zone, and serving the site from a subfolder. With the usual fonts, no card was cut off in 60 cases at five window sizes.
- I sent some 5,000 random events, which mixed presses, half-finished drags, keys, resizing, Back and Forward. Nothing panicked. At 176 pauses the stamps agreed with a separate model, the 12 opinions then open cited only real arrows, and 49 reloads kept their records.
- I opened 400 circuit cases from 100,000 to 99,999,999. The slowest took 0.6 s.

I found no wrong verdict, count or citation. The four new bugs are in the controls and the display.

### Bugs, worst first

1. **In high contrast, the knobs can't be seen.**
   - Input: open case 2 with forced colors on, as under a Windows contrast theme, light or dark.
   - Right: two arrows show a knob. The clerk says "Drag the brass knob on an arrow", and this case can't be won at par without a redirect.
   - Seen: no knob is drawn, though the arrows and the cards' words are. The rules say that an arrow with no knob can't be moved. A click on the place where a knob should be still picks it up.
2. **On a phone, a second tap on Undo presses Redo.**
   - Input: in case 1 at 390 by 700, have Re Jack Frost challenge Re Poultry, and then Re Drizzle. Press "Back to the chart". Tap the middle of Undo, and a second later tap the same place.
   - Right: both filings are taken back, as a player who won over par and wants another try would expect.
   - Seen: the first tap takes one back, and Redo is then where Undo was. The second tap restores the filing, so there are two again, and the clerk says "Do make up your mind." It's the same at 320, 360 and 375 px. At 412 px the second tap does nothing. Undo stayed put at 768 px and wider.
3. **On a phone, "Next case" opens the new case with its brief scrolled out of sight.**
   - Input: at 390 by 700, win case 1 by having Re Jack Frost challenge Re Drizzle, which takes scrolling down to them. Press "Next case".
   - Right: case 2 opens at its top, as it does from its address, so that the player sees who's asking and for what.
   - Seen: the page stays scrolled as case 1 left it. The title, the story, the list of requests and par are all above the screen, which shows only the chart and the desk. It's the same at 360 by 640 and 320 by 568. At 390 by 844 the requests are in sight, but the title isn't.
4. **"Today's case" is yesterday's, if the docket was left open overnight.**
   - Input: open the docket on 9 January 2027, and leave it open until the 10th.
   - Right: "Today's case" leads to circuit case 20270110. The opinion's "Next case" already follows the date in this way.
   - Seen: it leads to 20270109, until the docket is closed and opened again.

### For the owner to decide

- **Should a slow second tap on "Next case" be able to wipe the next case's filings?** At 360 to 412 px, Start over lies right under that button. With a filing kept in case 2, win case 1 at 390 by 700, and tap "Next case" twice, half a second apart. Case 2 starts over, and the clerk gives only his opening advice. Undo can bring the filing back, but after a reload it's gone. A quick double tap does no harm.
- **Should a win that was never read about be kept?** Reload while a winning filing is still spreading. The win is saved, but the case opens fresh with no word of it, and its opinion can't be had without winning again. README.md does say that a case left won opens fresh.
- **Should the page allow for the browser's font settings?** With a minimum font size of 12 px, case 9 at 360 px has stamps that read "UNDECI", two ribbons that are cut in half, and no ribbon or lock at all on Re Manners and Re Sobriety, which are sealed. With a default size of 24 px, at 390 px wide, Docket is partly off the screen and the page scrolls sideways.
