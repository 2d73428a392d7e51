# Reviews

## 2027-01-09, after the deep breath (fa7c4d1)

A move is written as its puffs and its notch, so 4@27 is 4 puffs from notch 27.

### What was tried

- **The built page, in Chromium,** with a mouse, keys and touch, at six window sizes. That took in the
  deep breath with Undo, Start over in mid-flight and reloads; double clicks and held keys; keys while a
  dialog is open; two tabs; a kept game cut short; and losing the network. After 49 bubbles in the
  Ballroom, a hint took 10 seconds and the first Undo 3.
- **Sixty late hints,** each in a kept game. All matched a native build's, and all won when followed.
- **Over 200,000 turns of random play,** in a native build of the rules, on every level. Nothing panicked,
  no walls crossed, no thorn slipped through a wall, and every room had the area of its puffs.

### Bugs

**1. Double-clicking a room in Choose a room blows a bubble in it, which can lose its kept game.**

- Input: at 1280 by 800, play 4@27 and 4@54 in the Scullery. Her room is 14 of 20, with 6 of breath. Go to
  the Cupboard and choose size 6. Open Choose a room, and double-click the middle of The Scullery.
- Right answer: 14 of 20, with 6 of breath. The player only chose a room, and README.md says that a game
  "comes back as it last stood at rest".
- What it did: it blew 6 puffs, and ended "Out of breath" at 18 of 20. The kept game was erased, so
  after a reload the Scullery opened afresh. Only an Undo before leaving would have saved it.
- A double click spent breath in nine of the twelve puzzles, all but the Nursery, the Guest Room and the
  Ballroom. A double tap on the Scullery at 390 by 720 did too.

### For the owner to decide

1. **A second tab can erase a game without warning.** Open a fresh Porch in two tabs, and play 3@0, 4@0
   and 6@0 in the first. In the second, press D and then Undo. Reload the first, and its three bubbles are
   gone. README.md allows it, since the last game to come to rest is kept. Should an empty one count?
2. **Following a hint to undo can give the same hint again.** In the Library, play 1@54, take a deep breath
   and ask. She says "Undo 1 bubble, and ask again." One Undo gives back only the breath, and she says it
   again. README.md allows it, but the page doesn't explain. Should she count the breath?
3. **There's no warning where only a deep breath could help.** After 6@6 in the Library, the 3 puffs left
   can't make 30, and the status says only "Her room needs 18 puffs more." Before the deep breath, she
   called that a dead end. README.md allows it. Should she say that the breath is running short?
4. **A closed gap between bubbles counts as the outside.** In the Ballroom, play 6@15 6@63 6@33 6@51 1@55
   1@40 2@29 1@1 1@57 1@14 1@45 1@17 2@31 1@6 1@34 1@1 2@62 1@60 2@11 2@11 1@29 2@14 1@58. A small hole with
   no number is left beside her room, walled in all round. Its wall counts as her outer wall, so by the
   rules a thorn there would lose the game. It came up once in 74,000 puzzle turns, and README.md doesn't
   mention it.
5. **On a touch screen, the frame is smaller than the ticket's case 8 asks.** At 390 by 720 it's 313
   pixels in the Cupboard and 332 in the Ballroom, against 325 and 344. The last session found the same
   before the deep breath was added, and that the case holds with a mouse.

## 2027-01-09, a second look (7a989c4)

The code hasn't changed since the review above, so its bug and its questions are still open.

### What was tried

- **Two very long daydreams in Chromium,** of 1,350 random bubbles and of 1,569 that were all the same.
- **The built page:** eight more screen sizes, with phones on their side; double clicks and taps on each
  ending's buttons; the focus after clicks and dialogs; Ctrl, Alt and capitals; pinching, and letting go
  of a thorn off the picture; a win behind a dialog; storage that's full or forbidden; a missing Wasm file;
  and five solutions with a reload before every bubble.
- **A native build of the rules:** every first bubble of every level, and 70,000 puzzle turns, many of them
  near her solutions. No bubble burst on a white path, and no turn ran out of time. In 12,000 daydream
  turns, with thorns dragged while bubbles flew, no walls crossed and every room kept its area.

### Bugs

**1. A daydream gets slower with every bubble that's ever been blown in it, and at last it's lost.**

- Input: in a fresh daydream, blow 6@6 over and over. Each bursts on a thorn, so the frame always holds
  the same 17 puffs in 4 rooms. It takes half an hour to reach the end. Random bubbles did the same about
  three quarters as fast, and it adds up over visits, since the daydream is kept.
- Right answer: four rooms play as smoothly as they did at first, and come back after a reload. README.md
  says that you "blow as you please", that each level keeps its game, and that a forecast takes 0.35
  seconds in a full daydream.
- What it did, with the times taken just after a reload, while a bubble of 3 settled or was foretold:

  | Bubbles blown | A frame | A forecast | The kept game |
  |-|-|-|-|
  | none | 17 ms | 0.1 to 0.2 s | none |
  | 500 | 27 to 39 ms | 0.9 to 1 s | 1.8 MB |
  | 1,000 | 61 to 113 ms | 2.3 to 2.4 s | 3.4 MB |
  | 1,500 | 138 to 166 ms | 2.7 to 2.9 s | 5.0 MB |

  The page's heap passed 1 GB by bubble 700, and 2 GB by 1,300. At bubble 1,569 the browser's storage was
  full, and the kept daydream was erased without a word. After a reload it opened afresh.
- It costs the puzzles their games too. After bubble 1,568, go to the Pantry, play 2@63 and 5@63, and
  reload. Her room was 13 of 19, and comes back as 6 of 19.
- Popping every room doesn't help. Only Start over does, which throws the daydream away.

### For the owner to decide

1. **Nothing says when a game or a star couldn't be saved.** With the browser's storage full, win the
   Cupboard. The house says "1 of 12 rooms built", and after a reload it says 0. README.md allows a game
   to be lost that way, but doesn't say that a new star is. Should the page warn?
2. **Space can undo when the player means to blow.** In the Cupboard, play 3@54 and 2@0. Click Undo, aim
   with the mouse, and press Space. It presses Undo again, and there's no Redo. After a click on a size,
   Space does nothing. Should aiming with the mouse give Space back to Blow, as the arrows do?
3. **The path can be red for a bubble that gets through, and even wins.** In the Scullery, play 4@29, 6@49
   and 2@37. The path of 1@34 is red, yet she moves in. It's red too for 1@2 in a fresh Rose Garden, which
   joins her room. README.md promises white only when the thorns are well clear.
4. **She can lose for an opened room while she's shown safe in a whole one.** Play 4@0 in the Ballroom. Her
   room bursts, and another drifts over her. Beside "Her room is open to the night" she stands in a closed,
   lit room, and the status says "Her room needs 56 puffs more." The loss follows the rules.
5. **A turn can end while a wall is still creeping on to a thorn.** After 2@9 in the Attic, her room is 14.
   In the native build, 400 more ticks with no new bubble made it 21. About one turn in 3,000 was like
   that, and a few of those had ended "Out of breath". None that I found would have won.
