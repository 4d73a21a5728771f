# Reviews

## 2027-01-08, of 07e5d3d

I found three bugs, and no wrong count of frames or gigabytes. All of this was seen on the built
page, in Chromium.

### What I tried

- 300 generated plans, with ticks, earlier work, tight disks and several blocks for a job, against a
  model of my own. The readout's figures and holders agreed at every minute. So did the review's
  counts, the finishing times, "Frames done" and the next night's counts and ticks.
- Improve on 62 more. It never cost a shot a ready frame. On 8 shots and 64 machines it took under
  30 seconds.
- Files that were cut short, doubled, old, double-booked, over the disk or wrongly ticked, and ones
  with huge numbers. Each was opened or refused as it should be.
- Bad numbers and odd names in the shot's dialog, Ctrl+Z in a dialog, an abandoned drag, two tabs,
  Watch, the report, a phone's width, 365 earlier plans, and full storage.

Reef, below, has 12 frames of 2 GB, which take 10 minutes to simulate, 20 for water and 60 for mist.
Its simulation has machine 1, water has 2 and 3, and mist has 4. The night runs from 19:00 to 23:00,
the disk has 500 GB, and every block lasts all night.

### Bugs, worst first

**1. Improve gives the free machine to a render that can come later, and then says that it found no
way to get more frames ready.**
- Input: 7 machines, and Reef with mist ticked. Below it in the list is Wake, with 12 frames of
  2 GB, which take 10 minutes to simulate and 30 for water. Wake's simulation has machine 5, and its
  water has machine 6. Reef has 12 ready and Wake has 7. Press "Improve the plan".
- Right answer: 24 of 24. One press of "More machines" on Wake's water gets that. README.md allows
  Improve to miss the best plan, but this is a single small change into free space, and the ticket
  has Improve go by the frames that the review needs.
- What it did: it gave mist a second machine, though all of Reef was ready. Then it put the plan
  back, at 19 of 24, and said "No small change was found that gets more frames ready." A second
  press does the same. With Wake above Reef, it gets 24.
- It also fails with 6 machines and mist's block removed, where machine 4 is the free one.

**2. When the browser's storage is full, a plan that's replaced is lost.** This is rare. Earlier
plans, which can't be deleted, fill the storage after about 1,000 plans of 8 shots and 40 blocks.
- Input: with that many earlier plans, rename a shot, which saves without trouble. Choose Examples,
  then "An empty farm", and reload.
- Right answer: the plan can still be had. README.md says that a replaced plan is kept under Earlier
  plans, so if it can't be kept, it shouldn't be overwritten.
- What it did: it listed the plan under Earlier plans, and said both "The plan was replaced" and
  "Your changes couldn't be saved on this device." But the empty farm was saved, over the plan.
  After the reload, the plan was nowhere in storage.

**3. Undo forgets all but the last 1,000 changes.** Each arrow key counts as one.
- Input: remove Reef's mist block. On another block, press Shift+Left and Shift+Right in turn, 1,000
  presses in all. Then press Undo until it's disabled.
- Right answer: the mist block comes back. README.md says "Every change can be undone, until the
  page is reloaded or another tab changes the plan."
- What it did: Undo stopped after 1,000 steps, with the block still gone.

### For the owner to decide

These follow README.md, or it's silent on them, but each could hurt.

- **Should a render that's added later use files that have been freed?** Take a shot with 8 frames
  simulated and rendered earlier, and 0 GB on the disk. Add mist, and 16 GB are back. Mist renders
  all 8 frames with no simulation booked. On a real farm they'd have to be simulated again, and the
  dialog doesn't say so.
- **Should the page warn when a ticked render can never do a frame?** Tick Reef's mist and make it
  300 minutes. Nothing is listed as in the way. The next night says "Finished before tonight.", yet
  the shot never leaves the plan or frees its 24 GB.
- **Should it say when the farm has too few machines?** Unticked on 4 machines, Reef needs 18 hours
  of machine time and has 16, so no booking can finish it. The page says "some blocks end too soon.
  Make them longer, or make a render taller." Every block already runs all night, and "More machines"
  says that there's no room.
- **Should the disk's warning name a ticked render that fills it?** With mist ticked and a 10 GB
  disk, Reef gets 8 of 12. The warning names only Reef, and the review says that mist can come later.
  Only the readout under the chart names the render that holds the space.
- **Should earlier plans have a date, and a way to be deleted?** Two different nights both showed as
  "Reef and 2 more: 12 of 108 frames".

A lower shot with small frames can still keep a higher one from the disk all night, as the owner has
already decided. README.md also allows Improve to cost a ticked render frames, but I never saw it.
