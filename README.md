# Simulate Then Render

This page helps an effects lead plan a night of water shots on a render farm. A shot is simulated one
frame after another, and its renders trail behind on many machines at once. Each frame's files fill
the disk until the last render is done with them. You book machines on a calendar, and the page shows
where renders starve for frames, where the disk fills and who holds it, and how many frames of each
shot will be ready for the morning review.

## Running it

The page runs in the browser, with no server, and saves your plan there. It's written in Stet, whose
pages are experimental, and it has only been tried in Chromium.

    stet run --watch    # serves the page, and prints its address
    stet test           # runs the tests, some of which need Chromium
    stet prove          # proves the claims
    stet release        # writes the site to site/dist

## Planning a night

A shot has several *jobs*: its simulation, and each of its renders. A *block* books some machines for
one job for some hours. On the calendar, each row is a machine and each cell is a frame.

### A worked example

1. Choose **Examples**, and then **An empty farm**.
2. Press **Farm**. Give it 8 machines and a disk of 60 gigabytes, and start the review at 23:00. The
   night already starts at 19:00. Press **Save**.
3. Press **Add a shot**, and name it Reef. Give it 12 frames, 10 minutes to simulate a frame and 10
   gigabytes for a frame. Leave Water at 20 minutes, give Mist 60, and press **Save**. The review has
   0 of 12 frames, and "What's in the way" lists three jobs that aren't booked.
4. Press **Book** for the simulation, then for the water render, and then for the mist render. You get
   these blocks, and the review has 11 of 12 frames.

   | Job | Machines | Hours |
   |-|-|-|
   | Reef simulation | 1 | 19:00 to 21:00 |
   | Reef water render | 2 and 3 | 19:00 to 21:30 |
   | Reef mist render | 4 to 8 | 19:00 to 23:00 |

5. Find out why one is missing. The review says "The simulation stops after frame 11.", and a warning
   says "The disk fills at 20:00". Under the disk chart, "Reef holds 60 GB for mist". The disk has room
   for six frames, so the simulation has to wait for mist, and its block ends too soon.
6. Select the simulation's block. In the bar above the calendar, press the **+** beside "To 21:00"
   twice. The review still has 11, and now says "12 simulated, but short of water renders."
7. Select the water render's block, and end it at 21:45 in the same way. The review has 12 of 12
   frames, and Reef "Finishes at 22:20."
8. Suppose that you couldn't have that extra time. Press **Undo** three times, and then **Plan the next
   night**. Reef has "11 from before tonight", and with its last frame it "Finishes at 20:10."

### The rest of the page

- **Drag** a block to move it, pull its ends to change its hours, and make it taller to give it more
  machines. The arrow keys move it too, or stretch it with Shift. Enter goes to its buttons in the bar
  above, which include **More machines** and **Split**.
- On a touch screen, a tap inside a block selects it. The selected block's edges reach a little over
  its neighbors, so a drag that starts there pulls the edge.
- Amber lines are renders that are starving, and red ones are simulations that a full disk has paused.
- Press on the **disk chart** to see who holds the space at that minute, or play the whole night.
- The **jobs table** at the bottom says where each job's machine time goes, and shows its whole name.
- **Improve the plan** looks for a better plan by small changes, while you watch.
- **Watch** plays stand-in pictures of each shot, which run out where your plan does.
- **Share** copies the morning report or downloads the plan, and **Open** opens such a file.

## The rules

SPEC.md is the owner's brief. These rules include the choices that were made where it was silent.

### Rules that must always hold

1. No frame renders before it has been simulated, tonight or earlier.
2. Extra machines never speed up a simulation. Each frame takes its full time, and starts only after
   the one before has ended.
3. A frame starts only if it can finish. A simulation needs a machine for every minute of the frame,
   in any of its blocks. A render needs one and the same machine for the frame's full time.
4. A frame takes its space on the disk as its simulation starts. Its files are freed as soon as every
   render of its shot has finished it, and never before.
5. The disk never holds more than its size. A booked simulation is paused just when its next frame is
   due and has time to finish, but won't fit. The shots that hold the space are named.
6. A frame is ready just when every render that the review needs has finished it. The review needs at
   least one of each shot's renders, so a ready frame always has a picture.
7. No machine is booked twice, or outside the night.
8. No booked machine is idle while its job has a frame for it, with time to finish that frame and
   space to store it.
9. The files from before tonight fit the disk. A shot, a farm or a file is refused if they wouldn't,
   and an exact fit is fine.
10. Improve never leaves a shot with fewer ready frames than it had when you pressed the button, even
    if that means fewer in all.
11. Splitting a block never changes when any frame is simulated, rendered or freed.

### Shots and the farm

- A night has up to 8 shots and 64 machines, and falls between one noon and the next. A shot has up to
  four renders: water, foam, spray and mist.
- Every frame of a job takes the same whole number of minutes, and every frame of a shot is the same
  whole number of gigabytes. Finished pictures take no space on this disk.
- In both dialogs, a number that's out of range, isn't whole, or is needed and left blank is refused
  with its field's range. If there are several, the first is named and gets the focus.
- A shot's dialog refuses a name that another shot has, letter for letter once the outer spaces are
  trimmed. A saved plan or a file with such a pair still opens, but one of the two has to be renamed
  before either can be saved in the dialog.
- Saving a shot without a render's minutes drops that render, with its count of earlier frames, its
  tick and its blocks. Retyping the minutes before you save keeps them all. A notice names each render
  that lost a block, and says that Undo brings them back.
- Removing a shot takes only its own blocks. Reordering the shots, or editing one's figures, changes
  no block, and adding or editing a shot keeps the shots in their order.
- A smaller farm takes from a block only the machines and minutes that have gone.
- Neither dialog will save if another tab has changed its shot, or the farm, meanwhile.

### Blocks and machines

- A job can have several blocks, which share its frames. A paused or starving machine stays booked,
  and isn't lent to another job.
- A block that's moved or stretched pushes its neighbors aside. They keep their hours and their number
  of machines. Removing a block leaves the others alone.
- A render's frame runs on into the next block if that's the same job's, has the same machine, and
  starts as the first one ends. It may run through several blocks, but never crosses a gap.
- A simulation's frame runs on into the job's next block, on any row, if there's no gap between them.
  Otherwise a second machine could speed the simulation up by bridging the two.
- If several of a render's machines want a frame, the one whose unbroken booking ends soonest asks
  first, and then the higher machine. So rows matter only for which blocks join up. Of a simulation's
  machines, the one whose block ends soonest asks first, and then the higher.
- A job "isn't booked", and has a **Book** button, if it has frames left and no block. A job with no
  frames left needs no block. It can still be given one by hand, which does nothing.
- Book starts a render at once if it has an earlier frame waiting. It's no taller for that, and the
  table's "Keeps up on" is still the number of machines that the simulation can feed.
- A farm with too few machines is told only that some blocks end too soon.

### The disk

- The disk is "full" for a shot when that shot's next frame won't fit. If several simulations want
  space in the same minute, the shot that's higher in the list asks first, but no space is saved for
  it. So a lower shot with small frames can carry on, and keep a higher one with large frames waiting
  all night.
- A render still needs each frame's files if it has no block.
- A full disk's warning names just the shots that hold space in any of its paused minutes, each with
  the most that it holds in one of them. They're ordered by their gigabytes summed over those minutes,
  largest first, with ties in the list's order.
- The readout under the chart names the shots that hold space at one minute, largest first. Each is
  said to hold it for the renders that haven't finished its oldest frame on the disk.

### Renders that can come later

- A shot's dialog has a box for each of its renders, such as **Mist can come later**. The review needs
  every render that isn't *ticked* there. A box starts unticked, in old plans and files too, and is
  saved with the plan.
- A shot or a file is refused if it ticks every render, and so is a file that ticks a render which its
  shot doesn't have.
- Every count of ready frames leaves the ticked renders out, and so do the shot's verdict and "can't
  finish tonight". So a shot whose needed renders were all done earlier says "Finished before
  tonight.", even while a ticked render has frames left. The review and the report say which renders
  can come later.
- A ticked render keeps its blocks and works in them as usual, and like any job it's listed if it
  isn't booked.
- A ticked render still needs the files. So a ready frame can stay on the disk, fill it and pause a
  simulation. "Can't finish tonight" assumes room on the disk, which a ticked render may be holding.
- Nothing warns of a ticked render whose frame is longer than the night, and Book then says that
  there's no room.

### From one night to the next

- A shot's dialog asks how many of its first frames were simulated **before tonight**, and how many
  each render has finished. Blank means 0. No render can have more than were simulated, and no more
  can be simulated than the shot has. The counts are saved with the plan, and a plan that has none has
  nothing done before tonight.
- Each job carries on with its next frame, and a render can start on an earlier frame at once. When
  the night opens, the disk holds every simulated frame that some render hasn't finished.
- A render that's added to a shot has finished nothing until it's given a count. So every simulated
  frame is then on the disk, even one that was ready.
- The ready counts, "Frames done", Watch and the report include earlier work. Machine time and the
  calendar's cells are tonight's only.
- **Plan the next night** gives each unfinished shot the counts that it has at the review, and keeps
  its name, color, costs, ticks and order. A shot is finished, and leaves, only once all of its
  renders are done, ticked ones included. So one can be carried over with all of its frames ready.
- The next night has the same farm. Finished jobs lose their blocks, and the others stay where they are.
- The button does nothing during a drag. If the next night's plan would be the same as tonight's, a
  notice says so, and there's nothing to undo.

### Improve

To *book a shot* is to press Book for each of its jobs that isn't booked: its simulation, then the
renders that the review needs, then the ticked ones. Renders of one kind go in the order that the jobs
table has before you sort it, and a job for which there's no room is skipped.

Improve doesn't start during a drag. It stops once every frame is ready, however far behind a ticked
render is. Until then it searches in two stages.

- First it gives each job a turn to make a small change, in rounds. Ticked renders go last, so the
  jobs that the review needs get the free machines first. A round gives a ticked render more machine
  time only if no job that the review needs has changed in it, and no room has been given back. That's
  so even if the ticked render is what fills the disk.
- If one press of More machines on your plan would beat all that the rounds have found, they start
  again from that press. A ticked render's press counts only if the search has gained nothing.
- Once the rounds change nothing more, it tries booking whole shots, so a ticked render may have taken
  machines by then. It tries them in the list's order, on its own plan and then on yours, first
  without their ticked renders and then with them. If booking a shot on yours beats all that it has
  found, it takes that instead. In this stage it only presses Book and More machines, and only to gain
  frames.

When Improve ends by itself, two things are true of the plan that you're left with.

- No single press of More machines gets more frames ready without costing a shot one.
- Nor can you book a shot to get more frames ready in all, unless that leaves some shot with fewer
  than it had when you pressed Improve. So a shot may give back frames that the search gained for it.

Improve has these limits.

- It may not find the best plan there is. To save time it doesn't go back to its rounds after booking
  a shot, so pressing it again may find more.
- It doesn't promise to keep a ticked render's frames, and a tick can lead it to a worse plan when the
  disk is tight.
- It can take minutes on the largest nights, and longer with ticks. It can be stopped, and keeps what
  it has gained.

### Undo and earlier plans

- The last 1,000 changes can be undone, until the page is reloaded or another tab changes the plan.
- If an example, a file, an earlier plan or the next night replaces your plan, it's also kept under
  **Earlier plans**, unless it's an example that you haven't changed. Earlier plans are all kept, once
  each, and the page has no way to delete one.
- If there's no room to keep your plan, the page says so and doesn't replace it. A plan that's already
  among the earlier ones, or is an unchanged example, can be replaced even then.

A browser gives the page about 5 MB, which is roughly 1,000 earlier plans of 8 shots and 40 blocks.
When that's full, you can make room in this way.

1. Choose **Share**, and then **Download the plan**.
2. If you want any earlier plans too, remove this plan's shots, so that it's small enough to keep.
   Then go to each of those plans and download it.
3. Clear this site's data in the browser's settings. That deletes the plan and all the earlier ones.
4. Reload the page, and **Open** the file.

## What's proved

The proofs hold for every plan and every minute of its night, including frames from before tonight.
They're about the night that the page works out. They don't cover how it's drawn or worded, or what
the buttons, dialogs and saving do with it. Nor do they rule out a calculation stopping with an error
(a panic). The claims are in site/src/rules.

| Proved | Where |
|-|-|
| Rules 1 and 2 are proved, on the order of a frame's steps. | pipeline.stet |
| Rule 3 is proved. One machine is also enough for a simulation: once the frame before has ended, only a full disk can delay the next. | night.stet |
| Rule 4 is proved, for ticked renders too. A shot holds the space of the frames that have begun and haven't been freed, and no more. | pipeline.stet, night.stet |
| Rule 5 is proved. The lists of paused shots and of who holds the disk at a minute have just the right shots. The holders come largest first, with their true shares, which add up to what's used, and with just the renders that they're waiting for. | night.stet, holders.stet |
| Over any list of minutes, the holders are just the shots that hold space in one of them. Each has the most that it holds, and the largest sum comes first. That a full disk's warning asks about just its paused minutes, and the order of ties, are only tested. | holders.stet |
| Rule 6 is proved. With nothing ticked, a frame is ready just when all of its renders have finished it, and such a frame is ready whatever is ticked. | pipeline.stet, night.stet, shot.stet |
| Rule 7 is checked on every change and whenever a plan is loaded. It's proved that no plan gets past the check, and that a block in free space is accepted for a job that exists. | plan.stet, block.stet |
| Rule 8 is proved, since the reason recorded for a machine's wait is true. Every booked machine works or waits for the whole of its block, on one thing at a time, and no other machine does anything. | reasons.stet, shift.stet, night.stet |
| Each frame that a job starts tonight is recorded on one machine, and no other frame is. It's recorded for its full time, or, if a simulation's frame runs on, until its first block ends. The rest of that frame's record is only tested. | reasons.stet, shift.stet |
| Rule 9 is checked on every change and whenever a plan is loaded. It's proved that an edit of a shot or the farm is refused for space just when the files wouldn't fit. | plan.stet |
| Rule 10 is proved of every plan that Improve suggests, against the plan that the search began with. That this is the plan you had when you pressed the button is only tested. It isn't proved that Improve changes nothing but blocks. | improve.stet, promises.stet |
| When a search runs to its end, the two things said above about More machines and booking a shot are true of its plan. If it has gained no frame, they're also true of the plan that it began with. That it does end, which of those two plans the page keeps, and that it books a shot just as the Book buttons would, are only tested. | improve.stet, promises.stet |
| The next night's plan has the farm, the shots and the blocks that its rules give. Each shot has just the frames and files that it had at the review. | next_night.stet, pipeline.stet |
| Removing a block, a render or a shot, editing or reordering shots, and shrinking the farm leave the other blocks and the shots' order as the rules say. | plan.stet |
| A block that's pushed aside keeps its hours and its number of machines. | arrange.stet |

## What's only tested

A plain, separate model of the night (model.tests) checks the following on generated plans, with and
without earlier work and ticks:

- who goes first when several machines want the same frame or the same space in one minute;
- which reason is given when a machine has more than one for waiting, and which machine takes over a
  simulation's frame when a block ends;
- the minutes that each job is booked for, works and waits, and the minute that the page opens on;
- when a full disk is reported, the holders in that warning with their figures and order, and the
  ready frames in the report;
- the minute at which a shot finishes, and which renders the report says can come later;
- that planning the next night doesn't panic.

Other tests generate plans with up to 64 machines and 8 shots, any hours and renders, and ids in no
order. They check:

- that splitting blocks (rule 11), or cutting them at any minute or row, changes no frame's timing;
- that a taller simulation, or another block in the hours that it has, changes no frame's timing;
- that no frame's timing changes if the calendar is turned upside down, or booked in another order;
- that a tick changes no machine's work and nothing on the disk;
- that a block can be pulled into free space without moving another;
- which blocks can be split, and that a new one goes in free space;
- that a render's first block gets a frame, if any free machine could;
- that the reason given for a render's starving is true at some minute, though not that it's the main
  one;
- that a shot is called too long for the night just when it couldn't finish even with all the machines
  and disk that it could use, whatever this farm has;
- that a job is called unbooked just when it has frames left and no block, and that the review is said
  to need it just when it isn't ticked;
- that editing a shot or the farm doesn't panic, and that a shot that's saved unedited stays the same;
- that a saved plan reads back with the same night.

Tests on small generated plans check that Improve gives a ticked render no more machine time while
Book or More machines on a job that the review needs would gain a frame at no shot's cost.

The rest is tested on plans that were worked out by hand. Those tests cover:

- the worked example above, and the page's figures, sentences and charts;
- dragging, where a pushed block goes, the size of a new block, and that a job's whole name shows;
- taps all around the selected block, and pulling each of its edges, on an emulated touch screen and
  not on a device;
- the dialogs, their notices, and their refusal of a name, a count or a tick;
- that every number in the dialogs is refused with its range, and that both ends of the range will do;
- undo, saving, files, old saves, earlier plans and the button for the next night;
- that each way of replacing a plan either keeps it or is refused, with Chromium's storage filled;
- what's kept when Improve stops, that it finds a better plan in these cases, and that it books no
  finished job.

## The code

- site/src/rules has the rules, with no vars or views. night.stet plays a plan out. improve.stet is
  the search, whose two stages are in climb.stet and last_tries.stet.
- reasons.stet and promises.stet are only for proofs, and proofs/ keeps those that took a long search.
- planner.stet, playhead.stet and replacement.stet have the page's state, and site/src/views draws it.
- Most tests are beside the file that they test. Those that cross the page are in site/src, by topic.
  rules/fixtures.tests builds their plans, and visits.tests has the helpers that drive the page.
- The spec functions, model.tests, `booked_by_hand` and the tests' table of ranges look like copies of
  the code. They check it, so keep them apart from it.

The page uses Stet's look, icons, data table, sortable list and its drag helper, undo, file button,
dialogs, menus, toasts, tooltips and shortcuts. It leaves out these parts, which might seem to fit.

- extra/sortable's lists aren't used for blocks, which have places and sizes, and not an order.
- extra/zoomable pans when it's dragged, and here a drag moves a block.
- extra/panes fills a window, and this page scrolls.
- widgets/range_slider could set a block's hours, but the block's own ends already do.
