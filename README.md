# Overruled Again

This is a puzzle game about whether a goose may own a hat. The courts of Little Wadding have argued over that for a century, and each ruling overturns some earlier ones, but only while it stands itself. You file appeals that add or redirect a challenge, and try to get your client's verdicts in as few filings as you can. The Chief Justice then explains what you did, at length.

There are ten written cases, with a hat to win for each. After them comes the circuit, whose cases are made up from a number, and include one for each day.

## Running it

The game is a web page of HTML and SVG, written in Stet. It has no server, and saves in the browser. You need Stet and Node 22.15 or later, and Chromium for the tests.

    stet run --watch    # serves it at http://127.0.0.1:8080
    stet test --scripts # runs the tests, in about five minutes
    stet prove          # proves the claims
    stet release        # writes the site to site/dist

To win your first case:

1. Run `stet run --watch`, and open <http://127.0.0.1:8080/?case=1>. Your client needs Goose v. Hatter and Crumb v. Crown to stand, and both have fallen.
2. Press the card Re Jack Frost. The clerk, below the chart, asks "Which ruling shall Re Jack Frost challenge?"
3. Press Re Drizzle. He says "Filed: Re Jack Frost challenges Re Drizzle. 2 toppled, 2 revived." The change spreads across the chart.
4. The opinion opens with "Petition granted" and three feathers. Its account reads "Filing 1 most humbly added that Re Jack Frost challenges Re Drizzle. It toppled 2 and revived 2." Five findings follow, and then the order: "The bowler shall be placed upon the goose, by a bailiff in thick gloves."

## Rules that must always hold

1. A ruling stands when all its challengers have fallen, and falls when any challenger stands. Whatever those two tests leave unsettled is undecided.
2. The board and the count are exactly what the record's filings give under the rules, so no reload or withdrawal breaks a seal or makes a win cheaper.
3. The opinion and the clerk's explanations give true verdicts, and cite only challenges that are on the board.
4. The opinion's account has one line for each filing that counsel is said to have needed, numbered as on the record. Each line's figures are true of that filing in its turn.
5. From any position, doing as the blunt hints say ends in a win at par.
6. Saved wins are kept, and every circuit number keeps its case.
7. A press or a drag that begins on a visible part of a knob takes that knob's challenge, and no other.
8. A double click or tap never withdraws a filing that the player didn't choose.
9. Pressing Undo again in the same place never redoes.

## The other rules

### Filing

- To add a challenge, press one ruling and then another, or drag between them. On a phone you have to press, because dragging a card scrolls.
- To redirect a challenge, press the knob on its arrow and then the new target, or drag the knob there.
- The rulings that a petition names are under seal. No challenge can be aimed at one or moved off one, though it can challenge others.
- A ruling can't challenge itself, or challenge the same ruling twice. The three courts are only lanes on the chart, and none outranks another.
- A ruling's own challenges point back in time, but an appeal may point forward, which is how loops arise. Two cases begin with such an appeal.
- An add or a redirect counts as one filing, and Undo takes it back. Withdrawals, hints and asking why are free.
- Par is the fewest filings that can win. It earns three feathers, one over par earns two, and any other win earns one. Each case's best win is saved.

### The chart and its controls

- A knob is brass on a challenge that the case began with, and blue on one that you filed. A challenge to a sealed ruling has none. In high contrast a knob has a rim in the theme's color, and a held one is a solid diamond.
- A knob slides along its arrow to keep clear of the others. It can be hit from a little way off, unless another is close by.
- A drag files nothing unless it ends on a part of a card that's in sight. It's called off if the board changes or the opinion opens.
- A sealed card has a lock, and a tick while its request is met. The brief lists every request. Below 1,000 px the clerk's desk also counts those that are met, and stays in sight.
- Undo and Redo stay in one place, whatever else is on the desk, and count both halves of a double press.
- Tab and Enter work too. Escape puts down what you're holding, H asks for a hint, W asks why, and Ctrl+Z undoes.

### The record

- The record lists the filings in force, numbered from 1. It's in the brief, or under the chart below 1,000 px. Pointing at an entry, or focusing it, picks out its arrow, unless a later filing has moved that.
- Withdrawing a filing leaves the case as though the others had been made in order from the opening board. If one of them would be refused, nothing changes, and the clerk gives the number of the first.
- A withdrawal is one step for Undo and Redo. The clerk calls a step "struck" if it shortens the record, and otherwise "restored".
- A withdrawal that leaves the petition granted is a win with the filings that remain, and opens the opinion, even if the case was won already.
- Withdraw ignores a click that the browser counts as a second one, or that comes within 0.6 s and 24 px of the last.

### Hints

- Hint is offered until the case is won at par, and takes two seconds at most on a desktop. The first hint on a position is gentle, and the rest are blunt.
- While par can be made, the gentle hint names a ruling to challenge, and the blunt one names the whole filing.
- Otherwise the gentle hint gives the fewest withdrawals, each allowed in its turn, after which the case is won at par or can be. If the case isn't won, and one or two more filings would win it, the clerk says so too.
- The blunt hint then names the latest filing that begins such a way back. It scrolls to that entry, and picks it out with its arrow.
- With more than eight filings, the clerk just advises Start over.

### Asking why

- "Why?" puts down whatever is held, and pressing any card then explains its verdict. Meanwhile knobs do nothing and nothing can be filed, though a filing can be withdrawn.
- For a standing ruling, the clerk names all its challengers as fallen, or says that it has none. For a fallen one, he names those that stand. For an undecided one, he names those that are undecided, and one loop from which the doubt reaches it by undecided rulings alone.
- The chart picks out the cards and arrows that the explanation rests on, including the way from the loop, and the rest fades.
- A change that's still spreading skips to its end when a card is asked about. If it won the case, the opinion opens a moment later.
- Asking ends on Escape, on "Why?" again, on a hint, when the opinion opens, and on any change of board or case. A refused withdrawal isn't a change.

### The opinion

- The account of the filings comes before the findings. Each line says whether its filing was an add or a redirect, and how many rulings it toppled, revived and cast into doubt. It leaves out any zero, and says so if no verdict changed.
- Those figures come from making the record's filings in order, so a withdrawal can change a later filing's figures.
- Because of rule 3, a line never names a redirect's former target. If its own challenge is no longer on the board, it names just the challenger, and says that the challenge has been moved.
- Point at a finding, or press ← and →, to see what it cites on the small chart, Exhibit A.

### Moving between cases

- An address such as `?case=3` or `?circuit=2` opens any case, and one that names both opens the circuit case. Any other address opens the first written case that hasn't been won, or case 1 once they all have.
- "Next case" opens the next number. Circuit case 1 follows both case 10 and circuit case 99999999. In place of the case of a day after today, by the player's own date, it opens a random circuit case, as "Any case" does.
- A link opens a case at its top. "Back to the chart" doesn't scroll.
- Each case keeps its filings after every change. It reopens already settled, and the clerk says that the hearing is resumed. The docket marks such a written case "In progress".
- Undo then takes those filings back one at a time, but filings that were undone aren't kept for Redo. Start over drops the kept filings, and undoing that keeps them again.
- A case opens fresh if it was left won, or if its kept filings are damaged or any would be refused.
- If storage is full or shut off, play goes on without a word about the filings, and the case reopens from the last ones that could be kept.
- A chart never changes because of another tab. If two tabs are on the same case, the later change is kept.

## Known limits

- Stet's pages are experimental. This one has been tried only in Chromium, where touch and high contrast were emulated.
- The page is frozen while it makes up a circuit case, with no limit on its tries. Circuit case 1943 is a slow one, and opens in about 0.2 s on a desktop.
- Filings have no limit. With some 60 on one chart, a move takes about 0.3 s, reopening the case takes about half a second, and two knobs can overlap.
- A knob stays on another arrow if its own has no clear place. In 110 cases, that was true of no knob on an opening board, and of about one in 200 once they were won.
- A long record pushes the brief's legend out of sight, and the findings far down the opinion.
- A long explanation makes the desk taller, which can shrink the chart.
- Start over can lie under "Next case", on a phone or a desktop, so a slow second press drops the next case's kept filings. Undo brings them back, but not after a reload.
- In the opinion, ← and → do nothing after a click on Exhibit A, or once Tab has reached the buttons, until the text is clicked.
- If you reload while a winning filing is spreading, the win is saved, but you have to win again to read its opinion.
- With no case in the address, a reload moves on from a case that has been won, even if you were trying for par in it.
- If the docket is left open overnight, "Today's case" is yesterday's until the docket is opened again.
- If one saved win is damaged, the next win replaces all the others.
- When a win can't be saved, the notice's "Dismiss" can hardly be read. On a phone, the notice covers the opinion's buttons.
- In high contrast, cards have no edges, and a held card's words are faint in a dark theme.
- With larger fonts set in the browser, stamps and seals can be cut off, and a phone's page can scroll sideways.

## What's proved

The proofs cover the rules, and not the page. They say that an answer is right, and take Stet's libraries on trust. That an answer always comes, with no hang or panic, is proved only of the verdicts, the findings and the explanations.

- **Verdicts** follow rule 1 on every board, in whatever order its challenges were made, and no loop holds itself up.
- **An appeal** is accepted exactly when the rules allow it, and changes just its one challenge. A sealed ruling keeps its challengers. A case is won exactly when every request is met, and the win earns the right feathers.
- **Resuming and withdrawing** give the board and count of rule 2. The filings that were read back are all resumed, unless one is refused or they win. A withdrawal is refused only if a later filing would be, and names the first.
- **The findings** follow rule 3, and cover each ruling in the petition and each challenger that they cite. Only undecided rulings can cite each other in a circle.
- **The account** has a line for each filing, in order, with the right kind and figures. It cites the filing's challenge exactly when that's on the board.
- **An explanation** follows rule 3, and has just the challengers that decide the ruling. For an undecided one it has a real loop, and a way from there.
- **The search** finds a shortest win from any position, if there's one within the number of filings that it's asked to try. Every circuit case can be won at par and no faster, and its par is two for an even number and three for an odd one.
- **A hint to file,** once something has been filed, begins a win within par, and is found whenever there is one.
- **A hint to withdraw** counts the fewest withdrawals that bring par back in reach, and begins with the latest filing that will do. If they empty the record, it's taken on trust that par can be made from there.
- **A spreading change** reaches exactly the rulings whose verdicts changed, and comes to an end.
- **"Next case"** passes over the case that comes next exactly when it belongs to a day after today.

A few things are checked as the game runs, and panic if they're false. A case has to name only its own rulings, and no challenge twice. Filings that were accepted have to be accepted again for Undo's history, a withdrawal or the account. A hint needs a case that isn't won at par, and some way back. The search takes at most 16 rulings, and the chart has room for 15.

## What's only tested

- **The page itself** is only tested. That covers turning a press into a filing (rules 7 to 9), Undo and Redo, saving and reading back, and all the words, numbering, timing and drawing. Five claims about its state are checked after every event of every page test, and playing.tests compares generated games of 16 cases with a model. Storage that's shut off isn't tested, but Stet reports it as empty and full.
- **Par in the written cases** is tested by playing each model answer, and searching for a shorter one. A case's first hint comes from that answer.
- **Rule 5** is tested from positions of up to ten filings, in twelve cases. No test times a hint, but the slowest that was measured by hand took 0.3 s.
- **Rule 6** is tested with an earlier version's wins, and by pinning the cases of 113 circuit numbers. Shared addresses and saved wins depend on those pins, so don't update them to suit an edit.
- **That arrows pass under no card, and knobs keep clear,** is tested on the written cases and some 60 circuit cases, with up to a dozen appeals. It isn't certain on a far more crowded chart.
- **Choosing a case** is only tested: which comes next, which a day has, what today's date is, and which to open instead. So is that making up a circuit case comes to an end.
- **That the opinion has just the findings that it needs** is only tested.

## The code

The program is in site/src. A module's tests and styles are beside it under its name, and site/style.css has the colors that they share.

| Part | Modules |
|-|-|
| The rules | board, verdicts, petition, appeals, course, record, resuming, reasoning, effects, account, explaining, honors |
| The cases | cases, docket, circuit, oddities, listing |
| Finding wins and hints | search, par, retreat, hints |
| The longer proofs | proofs/appeals, proofs/search |
| The words | remarks (the clerk's), pomp (the Chief Justice's), wording (shared) |
| The chart's shapes and timing | geometry, layout, routing, arrow, knobs, ripple |
| The state of play | game, sitting, activity, grip, asking, spreading, address |
| Saving | keeping, progress |
| The pointer, the keys and the window | dragging, pointing, double_press, keys, drawing |
| The views | app, table, chart, brief, entries, desk, opinion, hat_stand, rulebook, goose, hats, feathers |

Start with game.stet, which has the player's moves and what follows each. Three test files cross several modules: playing.tests, next_case.tests and knob_presses.tests. helpers.tests has the setup that tests share. The scripts in test/ drive Chromium themselves, for the scrollbars and forced colors that Stet's page tests don't have. proofs/found holds what `stet prove` saves to be quicker next time.

The page uses Stet's look, dialog, shortcuts, icons and undo. It leaves out these parts that might have fitted:

- It has no extra/zoomable or extra/gestures, because dragging files an appeal here, and the chart turns on its side to fit a phone.
- It has no widgets/toasts, because the clerk's remarks have to stay up for as long as they apply.
- It has no widgets/tooltips, because the cards already show all that they have to say.
- It has no extra/data_table, because neither the docket nor the record has anything to sort or filter.
- It has no extra/panes, because the chart sizes itself to the room that the brief leaves.
