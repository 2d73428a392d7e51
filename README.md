# A Room Made of Bubbles

This is a puzzle game about soap film, played in a browser. A doll asks for a room of an exact size, and
you build it by blowing bubbles at a cluster that hangs on a round frame. Each bubble sticks, shares a
wall, and shoves the cluster along. A wall that's pushed on to a thorn pops, and two rooms become one.
If her outer wall pops, you've lost. If you get the size right, she moves her furniture in.

There are twelve puzzles, and a daydream in which you blow as you please and drag the thorns about.

## Run it, and win the first room

You need Stet, and Node 22.15 or later. Stet's pages are experimental, and this one has only been tried
in Chromium. Run this, and open http://127.0.0.1:8080.

    stet run --watch

You begin in the Cupboard, where her room holds 6 puffs of air and she wants 10.

1. Press **4** to choose a bubble of 4 puffs.
2. Press **→** six times, which brings the wand round to the right, on the thorn's side.
3. Press **Space** to blow.

The bubble sticks, the wall that it shares with her room pops on the thorn, and the page says "She’s
moved in!" You can also point and click, or drag a finger and let go. The question mark lists the keys.

The rules run without the page too. This blows the same bubble, from notch 18, in three sizes:

    $ stet eval site/src/rules/words.stet 'situation(played(samples.cupboard, [from_right(each(3, 4, 6))]))'
    situation(played(samples.cupboard, [from_right(each(3, 4, 6))]))
        3 => "Her room needs 1 puff more."
        4 => "It’s just the right size."
        6 => "That’s 2 puffs too many. It can’t be done from here. Undo, or start over."

`stet prove` proves the claims, and `stet test` runs the tests, some of them in Chromium.
`stet release` writes the site to site/dist.

## What is proved

These rules hold for every move and every tick. Time moves in *ticks*, 140 to a second, and a *turn*
lasts from blowing a bubble until the walls are at rest. A *wall* is all the film between two rooms,
and is made of short, straight pieces.

- **No air is made or lost.** It's counted in whole puffs, and a new bubble holds just the chosen size.
- **A merged room holds exactly the sum of its parts,** and every other room keeps what it had.
- **Every wall separates exactly two rooms,** counting the outside as one, and no room's walls have a gap.
- **A wall pops only when it touches a thorn.** No tick leaves a wall touching one, a pop leaves every
  other wall where it was, and a puzzle's thorns never move.
- **Without a thorn, a wall can only shrink away,** or become one with a wall that lies on it. That joins
  no rooms. A tick closes up at most nine pieces, each under a quarter of the smallest bubble's width.
- **A puzzle is lost if pops join her room to the outside** and leave her out of doors. Nothing else
  opens her room. After that loss no room is shown as hers, its size is 0, and the status is "Her room
  was opened."
- **Otherwise a turn wins exactly when it ends with her in a room of the requested size,** with no wall
  across her. If it doesn't, the game goes on unless the breath is spent. An ended game stays as it ended.
- **Between turns, a bubble is refused exactly when it's too large** for the level or the breath left.
  The daydream never ends, and air that has escaped there can be blown again.
- **A game has at most one deep breath.** It's allowed exactly when a puzzle is between turns and hasn't
  had one, even before the first bubble. It adds 3 puffs to the breath left, and changes nothing else.
- **A dead end can never be won by playing on.** A puzzle between turns is at one exactly when no choice
  of rooms, even none, plus some or none of the breath left, adds up to her request. A deep breath that's
  still to take counts as breath left.
- **A hint never says to undo while one bubble would win,** and a bubble that it gives is the one that
  the first two rules under "Hints" choose.
- **Look ahead works out the very game that its bubble would give.**
- **A win after a deep breath earns one star.** No win lowers a level's best, or changes another level's.
- **A kept game comes back exactly as it was kept.** Whatever is found in its place is either refused, or
  gives a game that hasn't ended, whose air adds up and whose walls each separate two rooms with no gap.
- **Bubbles that have gone don't pile up.** The daydream lists no moves. A tick without a pop leaves at
  most two beads, the points that walls are strung on, for each piece of wall. The pressure is worked out
  for only the rooms that there are.
- **In the daydream, the thorn that's picked up is the nearest one in reach.**

The proofs say nothing about a call that panics or never ends. That every room with air has walls isn't
proved, but is checked after each change that takes film away, and the tick panics if it's false.

## What is only tested

- **Shapes and distances are only tested.** The proofs trust the game's own measurements of which room
  she's in, how near a wall is, and when the walls are at rest. They don't say how walls move. In
  generated games, each room settles to the area of its puffs, no walls cross, each wall lies between
  the rooms that it names, and none jumps a thorn. A referee that measures in its own way agrees with
  every verdict, and a checksum shows that the puzzles' walls always turn out the same.
- **The whole page is only tested,** since the proofs are about the rules that it calls. That takes in
  the controls, the figures, the picture, the red path, the phone's layout, Undo, Start over, and which
  game and stars it keeps. Random play with reloads is compared with a plain model, which also shows that
  no Undo or reload gives a second deep breath.
- **Parts of hints are only tested:** finding whether her solution still wins, and how many bubbles to
  undo. Hints agree with a model that tries every bubble, and following them wins every puzzle.
- **Look ahead's words, rings and faint walls are only tested.**
- **The stars for a win without a deep breath are only tested.**
- **A kept game's size is only tested,** and so is refusing one that's damaged in other ways.

**Some things have no test,** and were only tried by hand: the sounds, the speed, doing without a worker,
and the color of the forecast's line.

## The other rules

### Bubbles and walls

- The wand stops at 72 notches, and ticks are all the same length, so a move always turns out the same.
- The frame's threads draw the cluster to the middle, which is why a new bubble shoves it. The rim is no
  obstacle to it.
- A wall pops whole, so where two rooms touch in two places, film far from the thorn goes too. A bubble
  that lay between them is left floating in the joined room.
- A bubble that's blown round a thorn bursts only when its wall touches it.
- The path is red if a thorn would burst the bubble in flight, and white if they're all well clear. A
  bubble that only grazes a thorn may get through, and the path says nothing of what follows its landing.
- A closed gap between bubbles counts as the outside.
- A turn ends when the walls are nearly still, or after 1,500 ticks, which is 11 seconds. A wall that's
  still creeping on to a thorn then waits for the next turn.
- A bubble that's blown while the walls are moving waits until they stop. Only one can wait.
- Walls slide over the doll harmlessly. Her room is the one that her middle is in as a tick begins, so she
  doesn't lose by a bubble that bursts just as it reaches her, or if she has just slipped next door.

### Undo and stars

- Each bubble, deep breath, drag of a thorn and Start over is one step for Undo, which keeps 200 steps.
- Undo and Start over give back a deep breath, and let go of a thorn. Running out of breath loses, even
  with the deep breath still to take.
- A win with no more bubbles than her own solution earns three stars, and with up to two more it earns
  two. Any other earns one, and counts as a room built. After a deep breath, the ending says why it
  earned one, in place of how few bubbles would do.
- The Library and the Attic have shortcuts, but three stars still go by her two and three bubbles.
- Every room is open from the start.

### Hints

A hint costs nothing, and is the first of these that applies. The daydream has none.

1. If her own solution still wins from here, skipping as many of its bubbles as have been blown, it's
   the next bubble of that. It may win early, but not by a bubble that there's no breath for.
2. If one bubble wins, it's that: the smallest, then the notch nearest the wand as it stood at the
   asking, and clockwise on a tie.
3. Otherwise it's to undo the fewest bubbles that get back to where the first applies.

A hint never says to take a deep breath, and uses its puffs only once it's taken. It counts only bubbles
to undo, so a deep breath that was taken since the first of them needs one more press of Undo.

On her solution's own path she answers at once, and elsewhere the status says "She’s thinking…" until
she has. Blowing, a deep breath, Undo, Start over or leaving the level drops the question. Aiming doesn't,
and the answer then moves the wand. Asking again from another notch replaces the question.

### Look ahead and dead ends

- Look ahead is off at first, and works in the daydream too. Like a hint, it changes no wall, puff, star,
  kept game or Undo step.
- While the walls are at rest, it shows faintly where the wand's bubble would leave them, and rings each
  thorn that would pop one. Until a new forecast is ready, it shows none.
- It hides no number, and a ring breaks off where it would run through one. It doesn't change the
  framing, so a faint wall may run off the picture.
- Its line says that she'd move in, or that her room would be opened, and then nothing more. Otherwise
  it says what her room would hold or that she'd be outside, how much air would escape, and whether
  that's a dead end. A bubble that spends a puzzle's last breath without winning counts as one. In the
  daydream, if her room would burst, it says where that would leave her.
- The line and the rings are green, or red if her room would be opened.
- At a dead end she looks dismayed, and the status says so unless it's giving a hint. Play goes on, and
  the game is kept. A puzzle that's lost shows its ending instead, and the daydream has no dead ends.
- A puzzle that isn't at a dead end may still be beyond winning, or need the deep breath. She gives no
  warning of either.

### What's kept

- The browser keeps the stars, the current level, the sound setting, Look ahead, and each level's game.
- A game comes back, after a reload or a visit to another level, as it last stood at rest. So a bubble
  that was in flight or waiting hasn't been blown. Choosing a room never changes its game.
- A level opens afresh if it was won, lost or left after Start over, or if its game can't be read.
- In a puzzle that has come back, Undo takes back its bubbles and its deep breath one at a time, in their
  order, and hints and stars count them all. The daydream comes back with nothing to undo.
- Games that earlier versions kept still come back. One with no word of a deep breath has it still to
  take, and a daydream of megabytes shrinks with its next bubble.
- However long a daydream goes on, it doesn't slow down or crowd out the other games. Its first four rooms
  are kept in under 50 KB, and a frame full of the smallest bubbles in about 200.
- If the browser's storage is full, a game or a new star lasts only until the next reload, without a
  warning. That level then opens afresh, never as an older game. No star that's been saved is lost, by
  that or by a game that can't be read.
- If two tabs play one level, the game that came to rest last is kept, even if it's empty.

### Clicks and keys

- The arrows aim and size the bubble, as do the keys 1 to 6 for its size. Space blows, Z undoes, R starts
  over, H gives a hint, L looks ahead and D takes a deep breath. In the daydream, N chooses a thorn, and
  Shift with an arrow moves it.
- Space blows once you've aimed, by moving the pointer over the picture or with any of the game's keys,
  and after Hint or Deep breath. If there's no bubble to blow, it does nothing. A control that's clicked or
  reached by Tab after that takes Space, and so do an ending's buttons and a dialog's.
- A double click or tap that closes a dialog only closes it, and opens the room if one was chosen. A press
  is its second half if it begins within half a second of the closing, and within 50 pixels of the click.
  It does nothing, however long it's held. At any other time, two quick clicks blow two bubbles.
- A dragged thorn heads straight for the pointer, at a limited speed. Only one moves at a time, so it stops
  short if the other is picked up.
- A held thorn comes to rest under the pointer, or as near as the rim allows, however the picture rescales.
  Once it's let go, it goes on to the spot that was under the pointer just then.
- The pointer is read at the scale that's drawn. While the picture is drawn back, pointing at a thorn
  doesn't turn the wand, so that the thorn stays under the pointer.

### The picture

- It draws back smoothly, just far enough to show every room, the wand and its bubble, and closes in
  again when it can. It stays centered on the frame, and always shows the whole of it. With reduced
  motion it changes at once, as it does when a level is opened.
- Where the cluster is in the wand's way, the wand and its bubble stand back, where that bubble will
  really start. While the last bubble flies off, the wand only makes room for the next as it swells.
- Each room has its puffs written inside it, and the wand's bubble shows the size that will be blown. The
  rooms are drawn in front of the rim, and their numbers in front of the rooms, the doll and the wand.
- A number keeps its size on the screen as the picture draws back, so far as its room allows. It's at
  least 11 pixels in size, unless that's over three quarters of a round room's width.
- After a loss by an opened room, her gauge is empty and no room is lit, even one that has drifted over
  her. The other rooms keep their walls and numbers. After running out of breath, her room is still shown.
- On a phone of 390 by 720, the frame and all the controls fit without scrolling. The status and the
  forecast each keep room for two lines, so that the frame holds still. It takes the 310 to 350 pixels
  that are left, which is about 12 fewer with a touch screen's larger controls than with a mouse's.

## The code

All of it is in site/src. The tests of a file are beside it, in a .tests file of the same name.

| Where | What it does |
|-|-|
| physics/ | It moves the foam. foam.stet and air.stet make every change, and the other files decide which to make. closure.stet and popping.stet define the words that the claims use. |
| rules/game.stet | It plays a turn and gives the verdict. Start here, at the claims on `Game` and `Game.tick`. |
| rules/game/ | These parts of it have the breath, her room, the daydream's thorns and the kept form. |
| The rest of rules/ | These have the levels, the wand, replay, dead ends (sums.stet), forecasts, hints, stars (progress.stet), the status line (words.stet) and a game as text (keepsake.stet). |
| art/ | It paints and frames the canvas. |
| session.stet | It holds the game that's being played, and makes every change to it. |
| aim, clock, dragging, effects, foresight, hinting, history, keeping | Each holds one more part of the page's state. foresight.stet is Look ahead, and history.stet is Undo. |
| keys, space, double_clicks, sound | These hear the keys, give Space back to Blow, catch a double click and play the sounds. |
| app, stage, panel, house, help | These are the views. stage.stet is the canvas, and hears the pointer. |

Some test files stand alone. rules/samples.tests names the levels and plays moves, playing.tests drives
the page, pixels.tests and reading.tests read the canvas, and physics/inspection.tests measures a foam.
The others are named for their subjects. Spec functions, the referee, the plain models and the tests'
measurements are kept apart from the code that they check, so that one slip can't change both.

Forecasts and hints are worked out in workers, and hints as Wasm, so the picture keeps its pace. On a
desktop, a forecast takes 0.1 to 0.35 seconds, and a hint in the Ballroom from 1 second to 14 after 46 small
bubbles. If no worker can be loaded, the page stands still and does the work itself, and a hint takes three
times as long. The first Undo in a puzzle that has come back replays it unseen, in up to three seconds.

The page uses Stet's look, icons, dialogs, tooltips, shortcuts and extra/undo. It leaves out
extra/gestures and extra/zoomable, since the picture frames itself and the player never pans or zooms
it, and toasts, since one status line says how the game stands.
