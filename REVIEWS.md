# Reviews

## 2027-01-09, after the deep breath (fa7c4d1)

A move is written as its puffs and its notch, so 4@27 is 4 puffs from notch 27.

### What was tried

- **The built page, in Chromium,** with a mouse, keys and touch, at six window sizes. That took in the
  deep breath with Undo, Start over in mid-flight and reloads; double clicks and held keys; keys while a
  dialog is open; two tabs; a kept game cut short; and losing the network. After 49 bubbles in the
  Ballroom, a hint took 10 seconds and the first Undo 3.
- **Sixty late hints,** each in a kept game. All matched a native build's, and all won when followed.
- **Over 200,000 turns of random play,** in a native build of the rules, on every level. Nothing panicked,
  no walls crossed, no thorn slipped through a wall, and every room had the area of its puffs.

### Bugs

**1. Double-clicking a room in Choose a room blows a bubble in it, which can lose its kept game.**

- Input: at 1280 by 800, play 4@27 and 4@54 in the Scullery. Her room is 14 of 20, with 6 of breath. Go to
  the Cupboard and choose size 6. Open Choose a room, and double-click the middle of The Scullery.
- Right answer: 14 of 20, with 6 of breath. The player only chose a room, and README.md says that a game
  "comes back as it last stood at rest".
- What it did: it blew 6 puffs, and ended "Out of breath" at 18 of 20. The kept game was erased, so
  after a reload the Scullery opened afresh. Only an Undo before leaving would have saved it.
- A double click spent breath in nine of the twelve puzzles, all but the Nursery, the Guest Room and the
  Ballroom. A double tap on the Scullery at 390 by 720 did too.

### For the owner to decide

1. **A second tab can erase a game without warning.** Open a fresh Porch in two tabs, and play 3@0, 4@0
   and 6@0 in the first. In the second, press D and then Undo. Reload the first, and its three bubbles are
   gone. README.md allows it, since the last game to come to rest is kept. Should an empty one count?
2. **Following a hint to undo can give the same hint again.** In the Library, play 1@54, take a deep breath
   and ask. She says "Undo 1 bubble, and ask again." One Undo gives back only the breath, and she says it
   again. README.md allows it, but the page doesn't explain. Should she count the breath?
3. **There's no warning where only a deep breath could help.** After 6@6 in the Library, the 3 puffs left
   can't make 30, and the status says only "Her room needs 18 puffs more." Before the deep breath, she
   called that a dead end. README.md allows it. Should she say that the breath is running short?
4. **A closed gap between bubbles counts as the outside.** In the Ballroom, play 6@15 6@63 6@33 6@51 1@55
   1@40 2@29 1@1 1@57 1@14 1@45 1@17 2@31 1@6 1@34 1@1 2@62 1@60 2@11 2@11 1@29 2@14 1@58. A small hole with
   no number is left beside her room, walled in all round. Its wall counts as her outer wall, so by the
   rules a thorn there would lose the game. It came up once in 74,000 puzzle turns, and README.md doesn't
   mention it.
5. **On a touch screen, the frame is smaller than the ticket's case 8 asks.** At 390 by 720 it's 313
   pixels in the Cupboard and 332 in the Ballroom, against 325 and 344. The last session found the same
   before the deep breath was added, and that the case holds with a mouse.
