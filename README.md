# Simulate Then Render

A render farm's calendar for a night of water effects. A shot is simulated one frame after another,
its renders trail behind on many machines at once, and each frame's files fill the disk until the
last render is done with them. The page shows where renders starve, where the disk fills and who
holds it, and how many frames of each shot will be ready for the morning review.

It runs in the browser, with no server, and saves the plan there. It's written in Stet, whose pages
are experimental, and it has only been tried in Chromium.

    stet run --watch    # serves the page, and prints its address
    stet test           # runs the tests, some of which need Chromium
    stet prove          # proves the claims
    stet release        # writes the site to site/dist

## Using it

- Each row is a machine, and each cell is a frame. **Drag** a block to move it, pull its ends to
  change its hours, and make it **taller** to give it more machines. Its neighbors move aside.
  The arrow keys move it too, or stretch it with Shift, and the bar above has buttons for its size.
- Amber lines are renders that are starving, and red ones are simulations that a full disk has paused.
- Press on the **disk chart** to see who holds the space at that minute, or play the whole night.
- Add your own shots in the review panel, and set the machines, disk and hours under **Farm**.
- **Improve the plan** tries small changes while you watch. It may not find the best plan there is.
- **Watch** plays stand-in pictures of each shot, which run out where your plan does.
- **Share** copies the morning report or downloads the plan. Every change can be undone.

## The rules, and how they're checked

These are proved for every plan. The claims are in site/src/rules.

| Proved | Where |
|-|-|
| No frame renders before it has been simulated. | pipeline.stet |
| Extra machines never speed up a simulation: however many it has, each frame takes its full time, and starts only after the one before has ended. | pipeline.stet |
| A frame's files are freed only after every render of its shot has finished that frame. | pipeline.stet |
| A machine that's offered to a job takes the next frame whenever that's available, and there's time and space for it. | pipeline.stet |
| The disk never holds more than its size. A simulation is paused just when its next frame is due and won't fit. | night.stet, pipeline.stet |
| No frame counts as ready unless all of its renders have finished by the review. | night.stet |
| Given a minute's record of the disk, every shot that holds space is named, and their shares add up to what's used. Making that record is only tested. | holders.stet |
| No machine is booked twice, or outside the night. This is checked on every change, and it's proved that no plan gets past the check. | plan.stet |
| A block that's pushed aside keeps its hours and its number of machines. | arrange.stet |

These are only tested.

- On generated plans: that machines are offered for just the hours that they're booked; that the
  cells on the calendar agree with the disk's record and the count of ready frames; and that making
  a simulation's block taller changes no frame's timing.
- On plans that were worked out by hand: the page's figures, sentences and charts, dragging, the
  forms, undo, saving, files and the search for a better plan.

## Where the brief was silent

- Every frame of a job takes the same whole number of minutes, and every frame of a shot is the
  same whole number of gigabytes. Finished pictures take no space on this disk.
- A frame takes its space as its simulation starts. So "full" means that the next frame won't fit,
  and a shot with small frames can carry on while one with large frames waits.
- If several simulations want space in the same minute, the shot that's higher in the list asks first.
- A paused or starving machine stays booked, and isn't lent to another job.
- A machine starts a frame only if it can finish within its block, even if another block of the
  same job follows at once. So splitting a block can cost each of its machines a frame.
- A job can have several blocks, which share its frames. A render with no block still needs the files.
- A night has up to 8 shots and 64 machines, and falls between one noon and the next. A shot has up
  to four renders: water, foam, spray and mist.

## The code

site/src/rules has the rules, with no vars or views. planner.stet and playhead.stet have the page's
state, and site/src/views draws it.

The page uses Stet's look, icons, data table, sortable list and its drag helper, undo, file button,
dialogs, menus, toasts, tooltips and shortcuts. It leaves out these parts, which might seem to fit.

- extra/sortable's lists aren't used for blocks, which have places and sizes, and not an order.
- extra/zoomable pans when it's dragged, and here a drag moves a block.
- extra/panes fills a window, and this page scrolls.
- widgets/range_slider could set a block's hours, but the block's own ends already do.
