# Reviews

Of the bugs below, only the first review's third is still open: Undo keeps the last 1,000 changes.
The owner has decided that all seven questions stay as they are.

## 2027-01-08, of 07e5d3d

I found three bugs, and no wrong count of frames or gigabytes. All of this was seen on the built
page, in Chromium.

### What I tried

- 300 generated plans, with ticks, earlier work, tight disks and several blocks for a job, against a
  model of my own. The readout's figures and holders agreed at every minute. So did the review's
  counts, the finishing times, "Frames done" and the next night's counts and ticks.
- Improve on 62 more. It never cost a shot a ready frame. On 8 shots and 64 machines it took under
  30 seconds.
- Files that were cut short, doubled, old, double-booked, over the disk or wrongly ticked, and ones
  with huge numbers. Each was opened or refused as it should be.
- Bad numbers and odd names in the shot's dialog, Ctrl+Z in a dialog, an abandoned drag, two tabs,
  Watch, the report, a phone's width, 365 earlier plans, and full storage.

Reef, below, has 12 frames of 2 GB, which take 10 minutes to simulate, 20 for water and 60 for mist.
Its simulation has machine 1, water has 2 and 3, and mist has 4. The night runs from 19:00 to 23:00,
the disk has 500 GB, and every block lasts all night.

### Bugs, worst first

**1. Improve gives the free machine to a render that can come later, and then says that it found no
way to get more frames ready.**
- Input: 7 machines, and Reef with mist ticked. Below it in the list is Wake, with 12 frames of
  2 GB, which take 10 minutes to simulate and 30 for water. Wake's simulation has machine 5, and its
  water has machine 6. Reef has 12 ready and Wake has 7. Press "Improve the plan".
- Right answer: 24 of 24. One press of "More machines" on Wake's water gets that. README.md allows
  Improve to miss the best plan, but this is a single small change into free space, and the ticket
  has Improve go by the frames that the review needs.
- What it did: it gave mist a second machine, though all of Reef was ready. Then it put the plan
  back, at 19 of 24, and said "No small change was found that gets more frames ready." A second
  press does the same. With Wake above Reef, it gets 24.
- It also fails with 6 machines and mist's block removed, where machine 4 is the free one.

**2. When the browser's storage is full, a plan that's replaced is lost.** This is rare. Earlier
plans, which can't be deleted, fill the storage after about 1,000 plans of 8 shots and 40 blocks.
- Input: with that many earlier plans, rename a shot, which saves without trouble. Choose Examples,
  then "An empty farm", and reload.
- Right answer: the plan can still be had. README.md says that a replaced plan is kept under Earlier
  plans, so if it can't be kept, it shouldn't be overwritten.
- What it did: it listed the plan under Earlier plans, and said both "The plan was replaced" and
  "Your changes couldn't be saved on this device." But the empty farm was saved, over the plan.
  After the reload, the plan was nowhere in storage.

**3. Undo forgets all but the last 1,000 changes.** Each arrow key counts as one.
- Input: remove Reef's mist block. On another block, press Shift+Left and Shift+Right in turn, 1,000
  presses in all. Then press Undo until it's disabled.
- Right answer: the mist block comes back. README.md says "Every change can be undone, until the
  page is reloaded or another tab changes the plan."
- What it did: Undo stopped after 1,000 steps, with the block still gone.

### For the owner to decide

These follow README.md, or it's silent on them, but each could hurt.

- **Should a render that's added later use files that have been freed?** Take a shot with 8 frames
  simulated and rendered earlier, and 0 GB on the disk. Add mist, and 16 GB are back. Mist renders
  all 8 frames with no simulation booked. On a real farm they'd have to be simulated again, and the
  dialog doesn't say so.
- **Should the page warn when a ticked render can never do a frame?** Tick Reef's mist and make it
  300 minutes. Nothing is listed as in the way. The next night says "Finished before tonight.", yet
  the shot never leaves the plan or frees its 24 GB.
- **Should it say when the farm has too few machines?** Unticked on 4 machines, Reef needs 18 hours
  of machine time and has 16, so no booking can finish it. The page says "some blocks end too soon.
  Make them longer, or make a render taller." Every block already runs all night, and "More machines"
  says that there's no room.
- **Should the disk's warning name a ticked render that fills it?** With mist ticked and a 10 GB
  disk, Reef gets 8 of 12. The warning names only Reef, and the review says that mist can come later.
  Only the readout under the chart names the render that holds the space.
- **Should earlier plans have a date, and a way to be deleted?** Two different nights both showed as
  "Reef and 2 more: 12 of 108 frames".

A lower shot with small frames can still keep a higher one from the disk all night, as the owner has
already decided. README.md also allows Improve to cost a ticked render frames, but I never saw it.

## 2027-01-08, of 190f5fc

This review looked where the one above didn't. I found three new bugs, and a wider case of its first
one. The code hasn't changed since then. All of this was seen on the built page, in Chromium.

### What I tried

- Whether the warnings blame the right thing, by changing what they name and looking again.
- Emulated touch at a tablet's size and a phone's, scrolling in the middle of a drag, which block the
  keys act on after a drag or an Undo, reordering shots, and adding a block from a sorted table.
- Book for every job of 40 generated shots on a roomy farm, with and without earlier work. Each got
  all of its frames ready.
- Improve with nothing ticked, from an empty calendar, on 192 blocks, and with a shot's dialog open.
- Going Back to the page after another tab's edit, a damaged save, double clicks, Undo while the
  night plays, numbers such as "1,000" and "1,5", and files with a byte order mark or a repeated
  block id. None of these lost work or gave a wrong figure.

### Bugs, worst first

**1. The full disk's warning blames a shot that holds nothing, and not the one that holds it all.**
- Input: 8 machines and 100 GB, from 19:00 to 09:00, with these shots in this order. Every frame is
  10 GB, and takes 5 minutes to simulate. Every block has one machine, except Reef's water with two.

  | Shot | Frames | Water takes | Simulation's block | Water's block |
  |-|-|-|-|-|
  | Reef | 12 | 10 min | 19:00 to 21:00 | 20:00 to 22:00 |
  | Wake | 40 | 30 min | 20:15 to 22:00 | 07:00 to 09:00 |
  | Pool | 40 | 5 min | 22:00 to 07:00 | 22:00 to 07:00 |

- Right answer: Wake is named as holding the space that pauses Pool. SPEC.md says "A full disk pauses
  simulations, with the shots holding the space named." Reef has freed everything by 21:00, and Wake
  holds all 100 GB for the whole of Pool's pause. Without Wake, Pool gets 40 of 40. Without Reef, it
  still gets 0.
- What it did: there's one disk warning, "The disk fills at 19:50". It says "The space is held by
  Reef (100 GB). By 06:56 it has paused Reef for 20 min, Wake for 51 min and Pool for 8 h 56 min."
  So Wake appears only as a victim. "Show" goes to 19:50, where Reef is the only holder. The readout
  does name Wake, if you move to a later minute yourself.

**2. On a touch screen, a simulation next to the selected block can't be tapped, and dragging it
changes the selected block instead.**
- Input: "A busy night", by touch, at 1024 by 768. Tap Bow wake's water render. Tap the middle of Bow
  wake's simulation, just above it. Then drag from there, an hour to the right and one row up.
- Right answer: the simulation is selected, and then moves. Help says "On a touch screen, tap a block
  first, and then drag it or its edges."
- What it did: the water render stayed selected, and the drag took it from 4 machines to 5. The
  simulation kept its hours.
- Likewise, tap Whale breach's water, then its simulation, then Remove. The water is removed, and 287
  ready frames become 159. That happens at 390 by 844 too. With nothing selected, the same tap
  selects the simulation.

**3. Improve misses a single press of "More machines" with one shot and nothing ticked.** This widens
bug 1 of the review above, so a cure for ticked renders alone won't be enough.
- Input: 4 machines and 500 GB, from 19:00 to 23:00. Reef has 12 frames of 2 GB, which take 10 minutes
  to simulate, 30 for water and 60 for mist. Its simulation, water and mist have machines 1, 2 and 3
  all night. It has 3 ready, and is "short of mist renders". Press "Improve the plan".
- Right answer: at least 6 of 12, which one press of "More machines" on mist gets, from the free
  machine.
- What it did: it stayed at 3, and said "No small change was found that gets more frames ready."

**4. A number that's out of range is refused without saying what's allowed.**
- Input: under Farm, type 100 for Machines, and press Save.
- Right answer: "Enter 1 to 64 machines.", which is the message that the program has for this.
  Nothing in the dialog gives the limit.
- What it did: it said only "This isn't valid." So it does in a shot's dialog for 10000 frames, 700
  or 0.5 minutes, and 0 gigabytes. None of the "Enter 1 to …" messages is in the built page.

### For the owner to decide

- **Should Book say when a frame is longer than the night?** Take the Reef of the review above, on 8
  machines. Tick mist, make it 300 minutes, remove its block and press Book. Five machines are free
  all night, yet it says "There's no room. Shrink or move another block first." That can't help.
- **Is it all right for Improve to take minutes on the largest nights?** With 8 shots and 64 machines,
  it took 93 seconds on 192 blocks, and froze the page for up to 1.6 seconds at a time. It took 3.5
  minutes on an unbooked 24-hour night of 11,200 quick frames, and 22 seconds on an ordinary one. It
  shows its gains as it goes, and can be stopped, so I don't count this as a bug.
