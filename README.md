# Overruled Again

The courts of Little Wadding have spent a century arguing about whether a goose may own a hat. Each ruling overturns some earlier ones, but only while it stands itself. You file appeals, watch the consequences spread across the chart, and try to get your client's verdicts in as few filings as you can. The Chief Justice then explains what you did, at length.

There are ten written cases, with a hat to win for each, and then the circuit: cases that are made up from a number, including one for each day. Wins are saved in the browser, and so is a case that's half played.

It's a web page of HTML and SVG, written in Stet. Stet's pages are experimental, and this one has been tried only in Chromium. It needs Node 22.15 or later to run or test.

    stet run --watch    # serves it at http://127.0.0.1:8080
    stet test --scripts # runs the tests, some of them in Chromium
    stet prove          # proves the claims
    stet release        # writes the site to site/dist

## Playing

- **To add a challenge,** press one ruling and then another, or drag between them. On a phone, dragging a card scrolls, so press.
- **To redirect a challenge,** press the knob on its arrow and then the new target, or drag the knob there.
- A brass knob is on a challenge that the case began with, and a blue one on a challenge that you filed. A challenge to a sealed ruling has none. A knob slides along its own arrow to keep clear of the others.
- In high contrast, a knob has a rim in the theme's color, and one that's held is a solid diamond.
- A sealed card always has a lock, and a tick too while its request is met. The brief lists every request. Below 1,000 px the desk also counts those that are met, and stays in sight.
- Tab and Enter work too. Escape puts down what you're holding, H asks for a hint, W asks why, and Ctrl+Z undoes.
- A drag files nothing unless it ends on a part of a card that's in sight. It's called off if the board changes or the opinion opens.
- In the opinion, point at a paragraph or press ← and → to see what it cites on the small chart.

## The rules

These three are from SPEC.md.

1. A ruling stands when all its challengers have fallen, and falls when any challenger stands.
2. Whatever those two tests leave unsettled is undecided.
3. The written opinion cites only challenges that really exist on the board.

The spec left the rest open.

- The rulings that a petition names are under seal. No challenge can be aimed at one or moved off one, though it can challenge others. Otherwise each request would just take one direct appeal.
- A ruling's own challenges point back in time, but an appeal may point forward, which is how loops arise. Two cases begin with such an appeal on the board.
- A ruling can't challenge itself, or challenge the same ruling twice. The three courts are only lanes on the chart, and none outranks another.
- Adding and redirecting each count as one filing. Undoing takes a filing back, and withdrawals, hints and asking why are free.
- Par is the fewest filings that can win. It earns three feathers, one over par earns two, and any other win earns one.
- "Next case" opens the next number. If that's the case of a day after today, by the player's own date, it opens a random circuit case instead, as "Any case" does. An address opens any case.

## Presses

Three rules must always hold.

1. A press or a drag that begins on a visible part of a knob takes that knob's challenge, and no other.
2. A double click or a double tap never withdraws a filing that the player didn't choose.
3. Pressing Undo again in the same place never redoes.

And this is how it works.

- A knob can also be hit from a little way off, unless another is close by. While the player is asking why, knobs do nothing.
- Withdraw ignores the second half of a double press. That's one that the browser counts as such, or that comes within 0.6 s and 24 px of the last press on Withdraw. On Undo and Redo, both halves count.
- Undo and Redo stay in one place, whichever other buttons the desk has and however much the clerk says.
- "Next case" and the docket open a case at its top, whether it's fresh or resumed. "Back to the chart" leaves the page where it was.

## The opinion's account of the filings

Two rules must always hold.

1. The account has exactly as many lines as the filings that counsel is said to have needed, numbered as the record numbers them.
2. Each line's figures are true of that filing, in its turn.

And this is how it works.

- The account comes before the findings. It has a line for each filing on the record, which begins "Filing 1", "Filing 2" and so on, and says whether that was an add or a redirect.
- A line gives how many rulings the filing toppled, revived and cast into doubt, as the clerk counts them, and leaves out any zero. If no verdict changed, it says so.
- The figures compare the boards just before and just after the filing, when the record's filings are made in order from the opening board. So a withdrawal can change a later filing's figures.
- A line cites its filing's challenge only if that's on the board now, because SPEC.md lets the opinion cite no other. Otherwise it names just the challenger, and says that the challenge has since been moved. For the same reason, a redirect's line doesn't name the former target. The record has both in full.
- Exhibit A, and the ← and → keys, follow the findings alone.

## A half-played case

Two rules must always hold.

1. A reopened case has exactly the board and the count that its kept filings give under the rules, so no reload makes a win cheaper or breaks a seal.
2. Wins that are already saved are kept, and every circuit number keeps its case.

And this is how it works.

- Each case, written or circuit, keeps its filings in the browser after every change. It reopens as it was left, already settled, and the clerk says that the hearing is resumed.
- Undo then takes those filings back one at a time, to the opening board. Filings that were undone aren't kept for Redo.
- Start over drops the kept filings, and undoing that keeps them again.
- A case opens fresh if it was left won, if its kept filings are damaged, or if any of them would be refused.
- The docket marks a written case "In progress" if opening it would resume a hearing.
- If storage is full or shut off, play goes on without a word about the filings. The case reopens from the last ones that could be kept.
- A chart never changes because of another tab. Two tabs on different cases each keep their filings. On the same case, the later change is kept.

## Help for a player who is stuck

Three rules must always hold.

1. The board and the count are always exactly what the record's filings give under the rules, so no withdrawal breaks a seal or cheapens a win.
2. From any position, doing as the blunt hints say ends in a win at par.
3. An explanation gives true verdicts, and rests only on challenges that are on the board.

### The record

- The record lists the filings in force, in order, numbered from 1. It's in the brief, or under the chart below 1,000 px.
- Pointing at an entry, or focusing it, picks out its arrow, unless a later filing has moved that arrow.
- Any entry can be withdrawn. The case is then as though the other filings had been made in order from the opening board. If one of them would be refused, nothing changes, and the clerk gives the number that the first such filing has on the record.
- A withdrawal is one step for Undo and Redo, and what remains is kept as usual. The clerk calls an Undo or a Redo "struck" if it shortens the record, and otherwise "restored".
- A withdrawal that leaves the petition granted is a win with the filings that remain, even if the case was won already. The opinion opens, and the best is saved.

### Hints

- Hint is offered until the case is won at par. The first hint on a position is gentle, and the rest are blunt.
- While par can still be made, the gentle hint names a ruling to challenge, and the blunt one the whole filing.
- Otherwise the gentle hint gives the fewest withdrawals, each allowed in its turn, after which the case is won at par or can be. If the case isn't won, and one or two more filings would win it, the clerk also says how few.
- The blunt hint then names a filing that begins such a way back, the latest among equals. It picks out that entry, scrolls to it, and picks out its arrow as pointing would.
- With more than eight filings, the clerk just advises Start over.
- A hint takes two seconds at most on a desktop.

### Why?

- "Why?" or W puts down whatever is held and starts asking. Pressing any card then explains its verdict. Nothing can be filed meanwhile, though a filing can be withdrawn.
- For a standing ruling, the clerk names all its challengers as fallen, or says that it has none. For a fallen one, he names just those that stand. For an undecided one, he names just those that are undecided, and one loop of undecided rulings from which the doubt reaches it, by undecided rulings alone.
- The chart picks out the ruling, the named cards, the arrows that the explanation rests on, and the cards and arrows on the way from the loop. The rest fades.
- A change that's still spreading skips to its end when a card is asked about. If it won the case, the opinion still opens a moment later.
- Asking ends on Escape, on "Why?" or W again, on a hint, when the opinion opens, and on any change of board or case. A refused withdrawal isn't a change.

## Known limits

- The page is frozen while it makes up a circuit case, with no limit on its tries. That's usually unnoticeable, but case 1943 takes about two seconds on a desktop.
- Filings have no limit. With some 60 on one chart the page is slow to respond, two knobs can overlap, and reopening the case takes some seconds.
- A knob stays on another arrow if its own has no free place that's clear. In 110 cases, that was true of no knob on an opening board, and of about one in 200 once they were won.

REVIEWS.md has the steps for these.

- In the opinion, ← and → do nothing after a click on Exhibit A, or once Tab has reached the buttons, until the text is clicked.
- When a save fails, the notice's "Dismiss" can hardly be read. On a phone, the notice covers the opinion's buttons.
- If the docket is left open overnight, "Today's case" is yesterday's until the docket is opened again.
- With no case in the address, a reload opens the first case that hasn't been won, even if the player was trying for par in an earlier one.
- One damaged win in storage costs all the others, at the next win.
- Start over can lie under "Next case", as it does on a phone, so a slow second press drops the next case's kept filings. Undo brings them back, but not after a reload.
- A reload while a winning filing is spreading saves the win, but its opinion can't be read without winning again.
- With larger fonts set in the browser, stamps and seals can be cut off, and a phone's page can scroll sideways.

## What's proved

The proofs cover the rules, and not the page. These jobs are only tested, for every rule below: turning a press or a drag into a filing, Undo and Redo, saving to the browser and reading it back, putting an answer into words, and drawing it.

The proofs say that an answer is right. They say that one always comes, with no hang or panic, only where a line says so. They take Stet's own libraries on trust.

- **The board** (board.stet). Every challenge joins two different rulings on the board, and none is there twice.
- **Verdicts** (verdicts.stet). On every board, a ruling stands exactly when all its challengers have fallen, and falls exactly when one stands. Nothing is settled unless those two tests force it, so no loop holds itself up. The order in which challenges were made doesn't matter. An answer always comes.
- **Appeals** (appeals.stet). An appeal is accepted exactly when the rules above allow it, and changes just the one challenge. A refused one changes nothing. A sealed ruling always has the challengers that it began with. Each new challenge takes an appeal of its own, and a challenge can be moved but never dropped. A case is won exactly when every requested verdict holds.
- **Resuming** (resuming.stet). A case reopens with all the filings that were read back, if the rules allow each in turn and they don't leave it won. Otherwise it opens fresh. Either way, its board is just what its counted filings give under the rules, so no seal is broken.
- **Withdrawing** (record.stet). After a withdrawal, all the other filings still count, in order, and the board is just what they give under the rules. A sealed ruling keeps its challengers. A withdrawal is refused only if a later filing would be, and the refusal names the first such filing.
- **The opinion's findings** (reasoning.stet). They cite only challenges that are on the board. There's one finding on each ruling in the petition, and one on each challenger that a finding cites. Each gives the true verdict. For a fallen ruling it cites a challenger that stands, and for any other it cites all the challengers. A finding that a ruling stands or falls rests only on earlier findings, so only undecided rulings can cite each other in a circle. An answer always comes.
- **The account of the filings** (account.stet, effects.stet). It has one line for each filing on the record, in order, which says rightly whether that was an add or a redirect. A line cites its filing's challenge exactly when that's on the board. Its figures are how many rulings became fallen, standing and undecided at that filing, when the filings are made in order from the opening board. They're all zero only if no verdict changed. Numbering the lines is only tested.
- **The search for a shortest win** (search.stet), which par and the hints rely on. From any position, the appeals that it finds are allowed and win, and no way of playing wins in fewer. If it finds nothing, there's no win within the number of filings that it was asked to try.
- **Par in circuit cases** (circuit.stet). Each can be won at par and no faster, and par is two for an even number and three for an odd one. Par in the ten written cases is only tested.
- **A hint to file** (hints.stet). Once something has been filed, the appeal that the clerk picks begins a win within par. In a case that isn't won, he finds none only if there's none to find. With nothing filed, he gives the first appeal of the case's model answer, which is only tested.
- **A hint to withdraw** (retreat.stet). The withdrawals that the clerk counts are each allowed in their turn, and leave a case that's won at par or can be. No fewer would do, and among equals he begins with the latest filing. If they empty the record, it's taken on trust that par can be made from there. That following hint after hint ends in a win at par is only tested.
- **Why?** (explaining.stet). An explanation gives the true verdict, and rests only on challenges that are on the board. It has every challenger of a standing ruling, just the standing ones of a fallen ruling, and just the undecided ones of an undecided ruling. For that last kind it also has one real loop of undecided rulings, and a way from there to the ruling by undecided rulings alone. An answer always comes.
- **A spreading change** (ripple.stet). Its waves reach exactly the rulings whose verdicts changed, and come to an end.
- **"Next case"** (listing.stet). The case that comes next is passed over exactly when it belongs to a day after today. Working out which case comes next, which case a day has, what today's date is, and which case to open instead are only tested.
- **Feathers** (honors.stet). A win earns three within par, two at one over par, and one otherwise. Keeping each case's best win is only tested.

## What's checked as it runs

Each of these panics if it's false, and the tests open every written case and many circuit cases.

- A case's challenges and its petition name only its own rulings, and no challenge is written twice.
- The filings of a resumed hearing are accepted again when Undo's history is built from them.
- The filings before a withdrawn one are accepted again.
- The record's filings are accepted again when the opinion's account is worked out from them.
- There's some way back to par, if only by withdrawing everything, and no hint is worked out for a case that's won at par.
- The search is given at most 16 rulings. The chart has room for 15.

## What's only tested

- **Par in the ten written cases.** The tests play each model answer, and run the proved search to see that nothing is shorter. The first hint of a case is the model answer's first appeal.
- **That the page agrees with the board.** Six claims in game.stet are checked after every event of every page test, including random play: the chart's verdicts are the board's once a change has spread, the game belongs to the case that's shown, the opinion is open only on a win and with nothing in hand, a challenge that's in hand is on the board, asking why goes with an empty hand and a closed opinion, and an explanation that's shown is of the present board, with every stamp up to date. playing.tests plays a generated game of each written case and of six circuit cases, with refusals, withdrawals, undoing, interrupted changes, reloads, looks at other cases and roundabout wins. It compares the arrows, stamps, locks, ticks, tally, record, saved wins, the docket's marks, each explanation, each opinion and its account of the filings with a model.
- **That the blunt hints end in a win at par.** hints.tests does as their words say, from positions of up to ten filings in every written case and two circuit cases. No test times a hint. Measured by hand in Chromium, the slowest took 0.3 s, in case 10 with eight stray filings.
- **That the account fits a phone, and matches counsel's count.** account.tests reads it at 320 px wide, and with over a thousand filings.
- **That filings are kept, and cost no win.** keeping.tests tries damaged filings, full storage, two tabs, wins from an earlier version, and over a thousand filings. Storage that's shut off isn't tested, but Stet reports it as empty and full.
- **That a number keeps its circuit case.** The puzzles and words of 113 numbers are pinned, and between them they use every entry in the word lists. Four numbers are also compared on the page. Shared addresses and saved wins depend on this, so don't update the pins to suit an edit.
- **That making up a circuit case comes to an end.** It keeps trying until it has a good one.
- **That arrows join the right cards and pass under none, and that knobs keep clear of each other, and of other arrows where there's room.** That's tried in both layouts, on the written cases and some 60 circuit cases, with up to a dozen appeals. A knob takes a free place if the router finds one, which isn't certain on a far more crowded chart.
- **That a press does what the player meant.** knobs.tests taps and drags each knob that has a close neighbor, on crowded charts of every written case and two circuit cases. entries.tests presses Withdraw twice in every row. desk.tests and test/scrollbar.mjs hold Undo and Redo to one place in each of the desk's layouts, and hat_stand.tests follows each kind of link from a scrolled page. Touch is emulated.
- **That knobs show in high contrast.** test/contrast.mjs reads the screen's pixels in cases 2 and 10, in Chromium's emulation of a light and a dark theme. No real Windows theme has been tried.
- That the opinion has no finding that the petition doesn't rest on, that no appeal about the rulings that it leaves out could change the outcome, the order of a change's waves, the clerk's words, and all else that the page shows and does.

## The code

It's all in site/src. The scripts in test/ drive Chromium themselves, for the scrollbars and forced colors that Stet's page tests don't have.

| Part | Files |
|-|-|
| The rules | board, verdicts, petition, appeals, record, resuming, reasoning, effects, account, explaining, honors |
| The cases | cases, docket, circuit, oddities, listing, search, retreat |
| The longer proofs | proofs/appeals, proofs/search |
| The words | remarks, hints, pomp |
| The chart's shapes and timing | geometry, layout, routing, arrow, knobs, ripple |
| The state | game, grip, dragging, pointing, double_press, drawing, progress, keeping, keys |
| The views | app, table, chart, brief, entries, desk, opinion, hat_stand, rulebook, goose, hats, feathers |

It uses Stet's look, dialog, shortcuts, icons and undo. It leaves out these parts that might have fitted:

- extra/zoomable and extra/gestures, because dragging files an appeal here, and the chart turns on its side to fit a phone.
- widgets/toasts, because the clerk's remarks have to stay up for as long as they apply.
- widgets/tooltips, because the cards already show all that they have to say.
- extra/data_table, because the docket is ten pictures and the record is a list in a fixed order, with nothing to sort or filter.
- extra/panes, because the chart sizes itself to the room that the brief leaves.
