# A Room Made of Bubbles

A puzzle game about soap film. A doll asks for a room of an exact size, and you build it by blowing
bubbles at a cluster that hangs on a round frame. Each bubble sticks, shares a wall, and shoves the
cluster along. A wall that's pushed on to a thorn pops, and two rooms become one. Pop her outer wall,
and you've lost. Get the size right, and she moves her furniture in.

There are twelve puzzles, and a daydream in which you blow as you please and drag the thorns about.

Choose a size from 1 to 6 puffs, point to aim, and click to blow. With a finger, drag and let go. On a
keyboard, the arrows aim and size the bubble, Space blows, Z undoes, R starts over, H gives a hint,
L looks ahead and D takes a deep breath. In the daydream, N chooses a thorn, and Shift with an arrow
moves it.

    stet run --watch    # serves it at http://127.0.0.1:8080 (needs Node 22.15 or later)
    stet prove          # proves the claims
    stet test           # runs the tests, some of them in Chromium
    stet release        # writes the site to site/dist

It's written in Stet, whose pages are experimental. It has only been tried in Chromium.

## The rules, and how they're checked

Time moves in *ticks*, 140 to a second. A *turn* lasts from blowing a bubble until the walls are at rest.
A *wall* is all the film between two rooms, and is made of short, straight pieces.

These rules are proved, for every move and every tick, however many walls pop in it:

- **Air is counted in whole puffs, and none is made or lost.** The rooms and the outside together hold
  what the level began with, plus what was blown. A new bubble is a room of the size that was chosen.
- **A merged room holds exactly the sum of its parts,** and every other room keeps just what it had.
- **Every wall separates exactly two rooms,** counting the outside as one. Each piece of it names two
  different rooms that both exist, and no room's walls have a gap.
- **A wall pops only when it touches a thorn,** and no tick leaves a wall touching one. A pop leaves every
  other wall standing where it was. A puzzle's thorns never move.
- **Without a thorn, a wall can only shrink away,** or become one with a wall that lies on it. A tick
  closes up at most nine short pieces, each under a quarter of the smallest bubble's width.
- **Her room is opened, and the puzzle lost, exactly when pops join it to the outside** and leave her out
  of doors. Her room is whichever one she's in just then, of any size. A wall that slides off her doesn't
  open it, and nor does another room's bursting.
- **Otherwise a turn wins exactly when it ends with her in a room of the requested size,** with no wall
  across her. If it doesn't, the game goes on unless the breath is all spent. A game that has ended stays
  as it ended.
- **Between turns, a bubble is refused exactly when it's too large** for the level or for the breath
  that's left. In the daydream, air that has escaped can be blown again.
- **A game has at most one deep breath.** It's allowed exactly when a puzzle is between turns and hasn't
  had one. It adds 3 puffs to the breath left, and changes nothing else. No puzzle's bubbles ever come to
  more than its breath, plus those 3 once they're taken.
- **A kept game comes back exactly as it was kept,** with every wall, thorn, puff and move, and its deep
  breath. Whatever is found in its place is either refused, or gives a game that hasn't ended, whose air
  adds up and whose walls each separate two rooms with no gap. Refusing other damage is only tested.
- **A dead end can never be won by playing on.** A puzzle is at one exactly when it's between turns, and
  no choice of rooms plus some of the breath left adds up to her request. A deep breath that's still to
  take counts as breath left. A puzzle that isn't at a dead end may be beyond winning too.
- **Look ahead works out the very game that its bubble would give.** Its words, its rings and its faint
  walls are only tested, and so is that it's shown only for the bubble on the wand.
- **A hint never says to undo while one bubble would win** with the breath that's left. If her own
  solution still wins, it gives the next bubble of that. Otherwise it gives the smallest bubble that wins,
  then the nearest to the wand, then the clockwise one. Finding whether her solution still wins, and how
  many bubbles to undo, is only tested.
- **A win after a deep breath earns one star.** No win lowers a level's best, or changes another level's.
  How many stars any other win earns is only tested.
- **After a loss by an opened room, no room counts as hers,** her room's size is 0, and the status is
  "Her room was opened." That the figure, the gauge and the lamp show this is only tested.
- **Bubbles that have gone don't pile up.** Each bubble in a daydream takes the place of its earlier
  moves. Each tick without a pop leaves at most two beads, the points that walls are strung on, for each
  piece of wall. The pressure is worked out for only the rooms that there are. The size of a kept game is
  only tested, and the speed was measured by hand.
- **In the daydream, the thorn that's picked up is the nearest one in reach.**

Those proofs share two gaps, where there are only tests:

- **Shapes and distances.** The proofs take the game's own measurements on trust: which room she's in, how
  near a wall is to her or to a thorn, and when the walls are at rest. Nor do they say how walls move. So
  it's only tested that no wall jumps over a thorn, that a wall's two rooms really lie on its two sides,
  and that a bubble does the same to the walls after a deep breath.
- **The page.** The proofs are about the rules, and not the page that calls them. So it's only tested that
  the page blows the bubble that was chosen, plays it out as foretold, shows the right hint, records wins
  as they were played, and keeps and opens the right game. So are Undo and Start over, and that a game
  still has only one deep breath after those or a reload.

**Every room that holds air has walls.** That's checked at run time, after each change that takes film
away, and the tick panics if it's false. It's the pressure that keeps it true, and no proof follows that.

The proofs say nothing about a call that panics or never ends. These are also only tested:

- The shapes agree with the counts. In generated games, once the walls have settled, each room has the
  area of its puffs, no walls cross, and each wall has the rooms that it names on its two sides. Two
  equal bubbles make the double bubble of the textbooks.
- Generated games on the real puzzles, and with thorns dragged through a crowd of 25 bubbles, are
  watched by a referee that measures the picture in its own way (rules/referee.tests). It agrees with
  every verdict, no wall slips past a thorn, and no long wall vanishes without a pop.
- Every puzzle can be won by following its hints, from its start in the browser, and from a game that has
  strayed, with a deep breath or without. Hints agree with a plain model that tries every bubble.
- Looking and asking change nothing, and a question that's dropped is never answered.
- The path is red if a thorn would burst the bubble in flight, and white if they're all well clear. It
  says nothing of what happens once the bubble has stuck.
- Once the walls have settled, each room's number is placed inside that room. What's painted there is
  its own puffs, and the wand's bubble shows the size that will be blown.
- In generated games at rest, the picture just holds all the film, the wand and its bubble, at every
  notch. The wand is clear of the cluster, and its bubble is where it will start.
- Random bubbles, deep breaths, Undos, fresh starts, reloads and visits leave each level as a plain model
  says. A kept game that's damaged is refused.
- Random games of every puzzle play out to the same walls, bit for bit, as when the test was written.
- A double click or tap that closes a dialog does nothing else. Aiming gives Space back to Blow, from every
  control. A held thorn comes to rest within a pixel of the pointer, as the picture rescales.
- The controls, the figures beside the frame, the phone's layout, saving, and spot checks of the canvas's
  pixels.

The sounds have no test. Nor has smoothness while she works things out, doing without a worker, or the
color of the forecast's line, which were all tried by hand.

## What the brief left open

- A wall is all the film between two rooms, and pops whole. So where two rooms touch in two places, film
  far from the thorn goes too. A bubble that lay between the two is left floating in the joined room.
- A bubble that's blown round a thorn bursts only when its wall touches one.
- At rest means nearly still, so a wall that's creeping on to a thorn waits for the next turn. So does
  any that's still moving after 1,500 ticks, or 11 seconds, which is the longest that a turn lasts.
- A red path is a warning. A bubble that only grazes the thorn may get through.
- The rim is no obstacle to the cluster.
- The frame's threads draw the cluster to the middle, which is why a new bubble shoves it. The wand
  stops at 72 notches and time moves in fixed ticks, so a move always turns out the same.
- Walls slide over the doll harmlessly. She's enclosed once they're at rest and none lies across her.
  Her room is the one that her middle is in as a tick begins. So she doesn't lose by a bubble that
  bursts just as it reaches her, and she's safe if she has just slipped next door.
- A thorn that touches several walls at once, as it may at a corner, pops them all.
- A closed gap between bubbles counts as the outside, though it's walled in all round.
- A wall can shrink to nothing as bubbles change neighbors. That isn't a pop, and joins no rooms.
- A bubble that's blown while the walls are moving waits until they stop. Only one can wait.
- Start over is a step that Undo can take back, and Undo keeps 200 steps. Either lets go of a thorn.
- A dragged thorn heads straight for the pointer, at a limited speed. Only one moves at a time, so it
  stops short if the other is picked up before it arrives.
- Matching the hints' number of bubbles earns three stars, up to two more earns two, and any
  other win earns one, as does any after a deep breath. Hints cost nothing, and every room is open from
  the start.
- The Library and the Attic have shortcuts, which take one bubble fewer than their hints. Their pars
  are still the hints' two and three.
- The stars, the current level, the sound setting and Look ahead are kept in the browser.

## Clicks and keys

- **A double click or tap that closes a dialog only closes it,** and opens the room if one was chosen.
  A press counts as the second half of one if it begins within half a second of the dialog's closing,
  and within 50 pixels of the click that closed it. It does nothing, however long it's held. Two quick
  clicks on the picture at any other time blow two bubbles.
- **Space blows once you've aimed,** by moving the pointer over the picture or with any of the game's
  keys, whichever control was used before. If there's no bubble to blow, it does nothing. A control
  that's reached by Tab after that takes Space, and so do an ending's buttons and a dialog's.

## A deep breath

Each game of a puzzle has one, and never more, through any Undo or reload. The daydream has none.

- It can be taken whenever the walls are at rest and the game hasn't ended, even before the first bubble.
  Running out of breath still loses, though it hasn't been taken.
- It adds 3 puffs to the breath left. It isn't a bubble, moves no wall, and changes neither the level's
  largest bubble nor what any bubble does to the walls.
- It's one step for Undo, which gives it back, as Start over does.
- It's kept with the game, in its place among the bubbles. A game that was kept before there were deep
  breaths comes back with its own still to take.
- A win after one earns just one star. It counts as a room built, and never lowers a level's best. The
  ending says why, in place of how few bubbles would do.

## Games under way

- Each level keeps its own game, through a reload and through visits to other levels. It comes back as
  it last stood at rest, so a bubble that was in flight or waiting hasn't been blown.
- Choosing a room never changes the game that's kept in it.
- A puzzle that's been won or lost opens afresh, and so does a level that was left after Start over.
- In a puzzle that has come back, Undo takes back its bubbles and its deep breath one at a time, and
  hints and stars count them all. The first Undo plays them over again, unseen, which takes about three
  seconds after the longest game. The daydream comes back with nothing to undo.
- However long a daydream goes on, bubbles that have gone don't slow it, or crowd out the other kept
  games. Its first four rooms are kept in under 50 KB, and a frame full of the smallest bubbles in about
  200. One that an earlier version kept at megabytes comes back whole, and shrinks with its next bubble.
- A kept game that can't be read opens afresh. One that the browser won't store is kept until the next
  reload, and then opens afresh, never as an older game. Neither costs a star that's been saved.
- If the browser's storage is full, a new star can be lost at the next reload, without a warning.
- If two tabs play one level, the game that came to rest last is kept, even if it's empty.

## What lies ahead

She searches only one bubble ahead, and a game that isn't at a dead end may still be beyond winning.
Looking and asking change no wall, puff, star, kept game or Undo step.

**Look ahead** is off at first, is remembered, and works in the daydream too.

- While the walls are at rest, it foretells the wand's bubble. The picture shows faintly where the walls
  would come to rest, and rings each thorn that would pop one. That hides no number, and doesn't change
  the framing, so a faint wall may run off the picture.
- Its line says that she'd move in, or that her room would be opened, and then nothing more. Otherwise
  it says what her room would hold or that she'd be outside, how much air would escape, and whether
  that's a dead end. A bubble that spends a puzzle's last breath without winning counts as one.
- The line and the rings are green, or the gauge's warning red if her room would be opened. A ring breaks
  off where it would run through a number.
- Nothing is lost in the daydream, so if her room would burst there, it says where that would leave her.
- Until a new forecast is ready, it shows none.

**A dead end** is a puzzle at rest in which no choice of rooms, even none, plus some of the breath left,
adds up to her request.

- A deep breath that's still to take counts as breath left, since a dead end must never be winnable. So
  taking it neither makes nor ends a dead end, and she gives no warning where only it could help.
- That may be none of the breath, since a bubble can shove two rooms together without joining them.
- She looks dismayed, and the status line says so, except while it's giving a hint. It isn't a loss:
  play goes on, and the game is kept.
- A puzzle that's already lost shows its ending, and no warning. The daydream has no dead ends.

**A hint** is the first of these that applies.

1. If her own solution still wins from here, skipping as many of its bubbles as have been blown, it's
   the next bubble of that. It may win early, but not by a bubble that there's no breath for.
2. If one bubble wins, it's that: the smallest, then the notch nearest the wand as it stood at the
   asking, and clockwise on a tie.
3. Otherwise it's to undo the fewest bubbles that get back to where the first applies.

A hint never says to take a deep breath, and uses its puffs only once it's taken. It counts only bubbles
to undo, so a deep breath that was taken since the first of them needs one more press of Undo.

On her solution's own path she answers at once, and elsewhere the status line says "She’s thinking…"
until she has. Blowing, a deep breath, Undo, Start over or leaving the level drops the question. Aiming
doesn't, and the answer then moves the wand. Asking again from another notch replaces the question.

Forecasts and hints are worked out in workers, and hints as Wasm, so the picture keeps its pace. On a
desktop, a forecast takes about 0.1 seconds, or 0.35 in a full daydream. A hint in the Ballroom took 1
second after six bubbles, and 14 after 46 small ones. If the browser can't load a worker, as when it has
gone offline, the page does the work itself, and stands still meanwhile: about three times as long, for
a hint.

## The picture

- It draws back smoothly, just far enough to show every room, the wand and its bubble, and closes in
  again when it can. It stays centered on the frame, and never shows less than the whole of it. With
  reduced motion it changes at once, as it does when a level is opened.
- Where the cluster is in the wand's way, the wand and its bubble stand back, where that bubble will
  really start. While the last bubble flies off, the wand only makes room for the next as it swells.
- The rooms are drawn in front of the rim, and their numbers in front of the rooms, the doll and the
  wand. A number keeps its size on the screen as the picture draws back, so far as its room allows.
  It's at least 11 pixels in size, unless that's over three quarters of a round room's width.
- After a loss by an opened room, no room is lit as hers, even one that has drifted over her. Her figure
  is 0, her gauge is empty, and the status line says "Her room was opened." The rooms that are left keep
  their walls and numbers. After running out of breath, her room is still shown.
- On a phone of 390 by 720, the frame and all the controls fit without scrolling. The status line and
  the forecast each keep room for two lines, so that the frame holds still as they change. The frame
  takes the height that's left, which is 310 to 350 pixels there. A touch screen's larger controls leave
  it about 12 pixels less than a mouse's do, and that's as intended.
- The pointer is read at the scale that's drawn. While the picture is drawn back, pointing at a thorn
  doesn't turn the wand, so that the thorn stays under the pointer.
- A thorn that's held comes to rest under the pointer, or as near as the rim allows, however the picture
  rescales meanwhile. Once it's let go, it goes on to the spot that was under the pointer just then.

## The code

| In site/src | |
|-|-|
| physics/ | The foam. Walls are strings of beads. foam.stet and air.stet make every change, and the other files decide which changes to make. closure.stet and popping.stet define the words that the claims use |
| rules/ | The wand, the levels, turns, winning, dead ends (sums.stet), forecasts, hints and stars, and a game as text |
| art/ | Everything that's painted on the canvas, and how it's framed |
| The rest | The page: its state in session.stet, its kept games in keeping.stet, Look ahead in foresight.stet, what counts as double in double_clicks.stet, and its views, keys and sounds |

The page uses Stet's look, icons, dialogs, tooltips, shortcuts and extra/undo. It leaves out
extra/gestures and extra/zoomable, since the picture frames itself and the player never pans or zooms
it, and toasts, since one status line says how the game stands.
