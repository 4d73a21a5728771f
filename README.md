# Simulate Then Render

A render farm's calendar for a night of water effects. A shot is simulated one frame after another,
its renders trail behind on many machines at once, and each frame's files fill the disk until the
last render is done with them. The page shows where renders starve, where the disk fills and who
holds it, and how many frames of each shot will be ready for the morning review.

It runs in the browser, with no server, and saves the plan there. It's written in Stet, whose pages
are experimental, and it has only been tried in Chromium.

    stet run --watch    # serves the page, and prints its address
    stet test           # runs the tests, some of which need Chromium
    stet prove          # proves the claims
    stet release        # writes the site to site/dist

## Using it

- Each row is a machine, and each cell is a frame. **Drag** a block to move it, pull its ends to
  change its hours, and make it **taller** to give it more machines. Its neighbors move aside.
  The arrow keys move it too, or stretch it with Shift, and the bar above has buttons for its size,
  which Enter goes to.
- On a touch screen, a tap inside a block selects it. The selected block's edges reach a little over
  its neighbors, so a drag that starts there pulls the edge.
- Amber lines are renders that are starving, and red ones are simulations that a full disk has paused.
- A full disk's warning names just the shots that hold space in any of its paused minutes, each with
  the most that it holds in one of them. They're ordered by their gigabytes summed over those minutes,
  largest first, with ties in the list's order.
- Press on the **disk chart** to see who holds the space at that minute, or play the whole night.
- The table below says where each job's machine time goes, and shows each job's whole name.
- Add your own shots in the review panel, and set the machines, disk and hours under **Farm**.
- **Improve the plan** tries small changes while you watch. It never leaves a shot with fewer ready
  frames than it had when you pressed the button, even if that means fewer in all. It may not find
  the best plan there is, and it doesn't start during a drag.
- When Improve ends by itself, no single press of **More machines** gets more frames ready without
  costing a shot one. Jobs that the review needs get the free machines before ticked renders do.
- Nor can you then **book a shot** to get more frames ready in all, unless that leaves some shot with
  fewer than it had when you pressed Improve. So a shot may give back frames that the search gained
  for it. To book a shot is to press Book for each of its jobs that "isn't booked": its simulation,
  then the renders that the review needs, then the ticked ones. Renders of one kind go in the jobs
  table's order, and a job for which there's no room is skipped.
- A tick can still lead Improve to a worse plan when the disk is tight.
- **Watch** plays stand-in pictures of each shot, which run out where your plan does.
- **Share** copies the morning report or downloads the plan.
- The last 1,000 changes can be undone, until the page is reloaded or another tab changes the plan.
  If an example, a file, an earlier plan or the next night replaces your plan, it's also kept under
  **Earlier plans**, unless it's an example that you haven't changed.

## When the browser's storage is full

A browser gives the page about 5 MB, which is roughly 1,000 earlier plans of 8 shots and 40 blocks.
If there's no room to keep your plan under Earlier plans, the page says so and doesn't replace it,
whether by an example, a file, an earlier plan or the next night. To make room:

1. Choose **Share**, then **Download the plan**.
2. If you want any earlier plans too, remove this plan's shots, so that it's small enough to keep.
   Then go to each of those plans and download it.
3. Clear this site's data in the browser's settings. That deletes the plan and all the earlier ones.
4. Reload the page, and **Open** the file.

## From one night to the next

- A shot's dialog asks how many of its first frames were simulated **before tonight**, and how many
  each render has finished. Blank means 0. No render can have more than were simulated, and no more
  can be simulated than the shot has. Clearing a render's minutes drops its count.
- Each job carries on with its next frame, and a render can start on an earlier frame at once. A
  frame that every render has finished takes no space. Every other simulated frame is on the disk
  when the night opens.
- A shot, a farm or a file is refused if those files exceed the disk. An exact fit is fine.
- The ready counts, "Frames done", Watch and the report include earlier work. Machine time and the
  calendar's cells are tonight's only. A job with no frames left needs no block.
- **Plan the next night** gives each unfinished shot the counts that it has at the review. Finished
  shots leave, and finished jobs lose their blocks. Tonight is kept as when a file replaces it.
- The counts are saved with the plan. A plan that has none has nothing done before tonight.

## Renders that can come later

- A shot's dialog has a box for each of its renders, such as **Mist can come later**. It starts
  unticked, in old plans and files too, and is saved with the plan. Clearing a render's minutes
  drops its tick.
- The review needs every render that isn't ticked. A shot or a file that leaves it none is refused.
- A frame is ready once every render that the review needs has finished it. Every count of ready
  frames goes by that, and so do the shot's verdict and "can't finish tonight". The review and the
  report say which renders can come later.
- A ticked render keeps its blocks and works in them as usual. If it has frames left and no block,
  it still "isn't booked".
- **A ticked render still needs the files.** So a ready frame stays on the disk until that render
  has finished it too, and can fill the disk and pause a simulation.
- A shot isn't finished for **Plan the next night** until its ticked renders are. It's carried over
  with its ticks, even if all of its frames are ready.

## The rules, and how they're checked

The rules below are proved for every plan and every minute of its night, including frames from
before tonight. The claims are in site/src/rules.

The proofs are about the night that the page works out. They don't cover how it's drawn or worded,
or what the buttons, dialogs and saving do with it. Nor do they rule out a calculation stopping with
an error (a panic).

| Proved | Where |
|-|-|
| No frame renders before it has been simulated, tonight or earlier. | pipeline.stet |
| However many machines a simulation has, each frame takes its full time, and starts only after the one before has ended. | pipeline.stet |
| A simulation's frame starts only if the job has a machine, in any of its blocks, until the frame ends. One machine is enough: once the frame before has ended, only a full disk can then delay it. | night.stet |
| A render's frame takes its full time on one machine, which is booked for that job throughout. | night.stet |
| A frame's files are freed as soon as every render of its shot, ticked or not, has finished that frame, and never before. | pipeline.stet, night.stet |
| A frame counts as ready just when every render that the review needs has finished it. So a ready frame always has at least one picture. | pipeline.stet, night.stet, shot.stet |
| With nothing ticked, a frame is ready just when all of its renders have finished it. Such a frame is ready whatever is ticked. | night.stet |
| Every booked machine works or waits for the whole of its block, on one thing at a time. No other machine does anything. | shift.stet, night.stet |
| Each frame that a job starts tonight is recorded on one machine, and no other frame is. It's recorded for its full time, or, if a simulation's frame runs on, until its first block ends. The rest of that frame's record is only tested. | reasons.stet, shift.stet |
| The reason recorded for a machine's wait is true. So no machine is idle while there's a frame for it, with time to finish it and space to store it. | reasons.stet, shift.stet, night.stet |
| The disk never holds more than its size. A booked simulation is paused just when its next frame is due and has time to finish, but won't fit. | night.stet |
| A shot holds the space of every frame that has begun simulating and hasn't been freed, and no more. | night.stet |
| The list of who holds the disk has just the shots that hold space, largest first, with their true shares. The shares add up to what's used. | holders.stet |
| Over any list of minutes, the shots said to hold space are just those that hold some in one of them. Each has the most that it holds, and the largest sum comes first. That a full disk's warning asks about just its paused minutes, and the order of ties, are only tested. | holders.stet |
| The list of paused shots has just those that are paused. | holders.stet |
| A shot is said to hold its space for just the renders that haven't finished its oldest frame on the disk. | holders.stet |
| The files from before tonight fit the disk. This is checked on every change and whenever a plan is loaded. It's proved that an edit of a shot or the farm is refused for space just when they wouldn't fit. | plan.stet |
| The next night's plan has just the shots that have a render unfinished, ticked or not. Each keeps its name, color, costs, ticks and order, and has just the frames and files that it had at the review. | next_night.stet, pipeline.stet |
| The next night has the same farm. A block stays, unmoved, just if its job has frames left. | next_night.stet |
| No machine is booked twice, or outside the night. This is checked on every change and whenever a plan is loaded. It's proved that no plan gets past the check, and that a block in free space is accepted for a job that exists. | plan.stet, block.stet |
| Removing a block leaves the others alone, and removing a render or a shot takes only its own blocks. Reordering shots, or editing one's figures, changes no block. Adding or editing a shot keeps the shots in their order. | plan.stet |
| A smaller farm takes from a block only the machines and minutes that have gone. | plan.stet |
| A block that's pushed aside keeps its hours and its number of machines. | arrange.stet |
| No plan that Improve suggests gives a shot fewer ready frames than the plan that the search began with. That this is the plan you had when you pressed the button is only tested. It isn't proved that Improve changes nothing but blocks. | improve.stet |
| When a search runs to its end, no press of More machines on its plan gets more frames ready without costing a shot one. If it has gained no frame, the same is true of the plan that it began with. That it does end, and which of those two plans the page keeps, are only tested. The page stops sooner if every frame is ready. | improve.stet |
| When a search runs to its end, booking any one shot on its plan gets no more frames ready, or leaves a shot with fewer than the search began with. If it has gained no frame, the same is true of the plan that it began with. That the search books a shot just as the Book buttons would is only tested. | improve.stet |

These are only tested.

- Against a plain, separate model of the night (model.tests), on generated plans, with and without
  earlier work and ticks:
  - who goes first when several machines want the same frame or the same space in one minute;
  - which reason is given when a machine has more than one for waiting, and which machine takes
    over a simulation's frame when a block ends;
  - the minutes that each job is booked for, works and waits, and the minute that the page opens on;
  - when a full disk is reported, the holders in that warning with their figures and order, and the
    ready frames in the report;
  - the minute at which a shot finishes, and which renders the report says can come later;
  - that planning the next night doesn't panic.
- On generated plans, which have up to 64 machines and 8 shots, any hours and passes, and ids in no
  order:
  - that a tick changes no machine's work and nothing on the disk;
  - that a taller simulation, or another block in the hours that it has, changes no frame's timing;
  - that splitting blocks, or cutting them at any minute or row, changes no frame's timing;
  - that no frame's timing changes if the calendar is turned upside down, or booked in another order;
  - that a block can be pulled into free space without moving another;
  - that the reason given for a render's starving is true at some minute, though not that it's the
    main one;
  - that a shot is called too long for the night just when it couldn't finish even with all the
    machines and disk that it could use, whatever this farm has;
  - that a job is called unbooked just when it has frames left and no block, and that the review is
    said to need it just when it isn't ticked;
  - that editing a shot or the farm doesn't panic;
  - which blocks can be split, and that a new one goes in free space;
  - that a render's first block gets a frame, if any free machine could;
  - that a saved plan reads back with the same night.
- On small generated plans: that Improve gives a ticked render no more machine time while Book or
  More machines on a job that the review needs would gain a frame at no shot's cost.
- With Chromium's storage filled: that each way of replacing a plan either keeps it or is refused.
- With an emulated touch screen, and not on a device: taps all around the selected block, and pulling
  each of its edges.
- That every number in the dialogs is refused with its range, and that both ends of the range will do.
- On plans that were worked out by hand: the page's figures, sentences and charts, dragging, where
  a pushed block goes, the forms, their refusal of a name, a count or a tick and their notices, that
  a job's whole name shows, undo, saving, files, old saves, earlier plans, the button for the next
  night, the size of a new block, what's kept when Improve stops, and that it finds a better plan
  in these cases and books no finished job.

## Where the brief was silent

- Every frame of a job takes the same whole number of minutes, and every frame of a shot is the
  same whole number of gigabytes. Finished pictures take no space on this disk.
- A frame takes its space as its simulation starts. So "full" means that the next frame won't fit,
  and a shot with small frames can carry on while one with large frames waits.
- If several simulations want space in the same minute, the shot that's higher in the list asks first.
  No space is saved for it. A simulation pauses only when its own next frame won't fit, so a lower
  shot with small frames can keep a higher one with large frames waiting all night.
- If several of a render's machines want a frame, the one whose unbroken booking ends soonest asks
  first, and then the higher machine. So rows matter only for which blocks join up. Of a
  simulation's machines, the one whose block ends soonest asks first, and then the higher.
- A paused or starving machine stays booked, and isn't lent to another job.
- A render's frame runs on into the next block if that's the same job's, has the same machine, and
  starts as the first one ends. It may run through several blocks, but never moves to another machine
  or crosses a gap. It starts only if that machine's unbroken booking for the job lasts until it's done.
- Splitting a block never changes when any frame is simulated, rendered or freed.
- A simulation's frame runs on into the job's next block, on any row, if there's no gap between
  them. Otherwise a second machine could speed the simulation up by bridging the two.
- A job can have several blocks, which share its frames. A render with no block still needs the files.
- In both dialogs, a number that's out of range, isn't whole, or is needed and left blank is refused
  with its field's range. If there are several, the first is the one that's named and gets the focus.
- A shot's dialog refuses a name that another shot has, letter for letter once the outer spaces are
  trimmed. A saved plan or a file with such a pair still opens, but one of the two has to be renamed
  before either can be saved in the dialog.
- Clearing a render's minutes removes its blocks. A notice then names each render that lost any, and
  says that Undo brings them back.
- A render that's added to a shot has finished nothing until it's given a count. So every simulated
  frame is then on the disk, even one that was ready.
- A render's count and tick are dropped when the shot is saved without its minutes. Retyping the
  minutes before that keeps both. A file that ticks a render which its shot doesn't have is refused.
- A shot whose needed renders were all done earlier says "Finished before tonight.", even while a
  ticked render has frames left. "Can't finish tonight" assumes room on the disk, which a ticked
  render may be holding.
- Improve stops once every frame is ready, however far behind a ticked render is. It keeps each
  shot's ready frames, but doesn't promise to keep a ticked render's.
- Improve gives each job a turn, in rounds, with ticked renders last. A round gives one of those more
  machine time only if no job that the review needs has changed in it, and no room has been given
  back. That's so even if the ticked render is what fills the disk.
- If one press of More machines on your plan would beat all that Improve has found, it starts again
  from that press. It counts a ticked render's press only if it has gained nothing.
- Improve tries booking whole shots once its rounds change nothing more, so a ticked render may have
  taken machines by then. It tries them in the list's order, on its own plan and then on yours, first
  without their ticked renders and then with them. If booking a shot on yours beats all that it has
  found, it takes that instead. From then on it only presses Book and More machines, and only to gain
  frames. That keeps it quick, but pressing Improve again may find more.
- "The jobs table's order" is the one that the table has before you sort it.
- Book starts a render at once if it has an earlier frame waiting. It's no taller for that, and
  "Keeps up on" is still the number of machines that the simulation can feed.
- A job with no frames left can still be given a block by hand, which does nothing.
- **Plan the next night** does nothing during a drag. If the next night's plan would be the same as
  tonight's, a notice says so, and there's nothing to undo.
- A shot's or the farm's dialog won't save if another tab has changed that shot or the farm meanwhile.
- Earlier plans are all kept, once each, and the page has no way to delete one. A plan that's already
  among them, or is an unchanged example, can be replaced even when storage is full.
- A night has up to 8 shots and 64 machines, and falls between one noon and the next. A shot has up
  to four renders: water, foam, spray and mist.

## The code

site/src/rules has the rules, with no vars or views. reasons.stet is only for proofs, and proofs/
keeps the ones that took a long search. planner.stet and playhead.stet have the page's state, and
site/src/views draws it.

The page uses Stet's look, icons, data table, sortable list and its drag helper, undo, file button,
dialogs, menus, toasts, tooltips and shortcuts. It leaves out these parts, which might seem to fit.

- extra/sortable's lists aren't used for blocks, which have places and sizes, and not an order.
- extra/zoomable pans when it's dragged, and here a drag moves a block.
- extra/panes fills a window, and this page scrolls.
- widgets/range_slider could set a block's hours, but the block's own ends already do.
