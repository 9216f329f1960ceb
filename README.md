# Overruled Again

The courts of Little Wadding have spent a century arguing about whether a goose may own a hat. Each ruling overturns some earlier ones, but only while it stands itself. You file appeals, watch the consequences spread across the chart, and try to get your client's verdicts in as few filings as you can. The Chief Justice then explains what you did, at length.

There are ten written cases, with a hat to win for each, and then the circuit: cases that are made up from a number, including one for each day. Wins are saved in the browser. A case that's half played isn't.

It's a web page of HTML and SVG, written in Stet. Stet's pages are experimental, and this one has been tried only in Chromium. It needs Node 22.15 or later to run or test.

    stet run --watch    # serves it at http://127.0.0.1:8080
    stet test           # runs the tests, some of them in Chromium
    stet prove          # proves the claims
    stet release        # writes the site to site/dist

## Playing

- **To add a challenge,** press one ruling and then another, or drag between them. On a phone, dragging a card scrolls, so press.
- **To redirect a challenge,** press the knob on its arrow and then the new target, or drag the knob there.
- Tab and Enter work too. Escape puts down what you're holding, H asks for a hint, and Ctrl+Z undoes.

## The rules

These three are from SPEC.md.

1. A ruling stands when all its challengers have fallen, and falls when any challenger stands.
2. Whatever those two tests leave unsettled is undecided.
3. The written opinion cites only challenges that really exist on the board.

The spec left the rest open.

- The rulings that a petition names are under seal. No challenge can be aimed at one or moved off one, though it can challenge others. Otherwise each request would just take one direct appeal.
- A ruling's own challenges point back in time, but an appeal may point forward, which is how loops arise. Two cases begin with such an appeal on the board.
- A ruling can't challenge itself, or challenge the same ruling twice. The three courts are only lanes on the chart, and none outranks another.
- Adding and redirecting each count as one filing. Undoing takes a filing back, and hints are free.
- Par is the fewest filings that can win. It earns three feathers, one over par earns two, and any other win earns one.

## What's proved

- **Verdicts** (verdicts.stet). On every board, the verdicts obey rule 1 exactly, and nothing is settled unless the two tests force it, so no loop holds itself up. Judging always ends.
- **Appeals** (appeals.stet). An appeal is accepted exactly when the rules above allow it, and changes just the one challenge. A refused one changes nothing. A sealed ruling always has the challengers that it began with, and every change to the board belongs to an appeal that was counted. A case is won exactly when every requested verdict holds.
- **The opinion's reasoning** (reasoning.stet). Every challenge that it cites is on the board. It has a finding on each ruling in the petition, and each finding gives the true verdict, with challenges that justify it. Turning that reasoning into sentences is only tested.
- **Feathers** (honors.stet). A win earns from one to three, and three exactly when it's within par.

## What's only tested

- That par is the fewest. An exhaustive search checks each written case in the tests, and each circuit case as it's made. The search itself is compared with a slow one that tries everything.
- That making up a circuit case comes to an end. It keeps trying until it has a good one.
- That the opinion explains every ruling that it relies on, and each settled one before it's relied on.
- That arrows join the right cards and pass under none, and that a spreading change reaches each ruling that it changed.
- The hints, the saved wins, and all that the page shows and does. The tests win all ten cases on the page, and compare each citation with the arrows on the chart.

## The code

It's all in site/src.

| Part | Files |
|-|-|
| The rules | board, verdicts, petition, appeals, reasoning, honors |
| The cases | cases, docket, circuit, oddities, listing, search |
| The words | remarks, hints, pomp |
| The chart's shapes and timing | geometry, layout, routing, arrow, ripple |
| The state | game, grip, dragging, drawing, progress, keys |
| The views | app, table, chart, brief, desk, opinion, hat_stand, rulebook, goose, hats, feathers |

It uses Stet's look, dialog, shortcuts, icons and undo. It leaves out these parts that might have fitted:

- extra/zoomable and extra/gestures, because dragging files an appeal here, and the chart turns on its side to fit a phone.
- widgets/toasts, because the clerk's remarks have to stay up for as long as they apply.
- widgets/tooltips, because the cards already show all that they have to say.
- extra/data_table, because the docket is ten pictures, with nothing to sort or filter.
- extra/panes, because the chart sizes itself to the room that the brief leaves.
