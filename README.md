# Census Walking Areas
Paint a remote settlement into work areas that each census taker can finish before the plane comes
back. The program puts each area in a walking order, estimates its days, suggests border transfers
that ease the heaviest load, and prints a map and a numbered list for each worker.

Build it with `stet build`, and give it a map and a folder to keep the work in:

    tmp/main maps/tern-inlet.txt tmp/tern-inlet

Press `n` to add three workers. Then press `A`, paint a few blocks with the arrows and `b`, and do
the same for `B` and `C`. `s` evens out the loads, and `p` writes the pages.

| Key | What it does |
|-|-|
| arrows, `,` `.` | Go from building to building. `g` goes to the next that's unassigned. |
| Tab, `A` to `Z` | Choose the worker to paint for. `x` chooses the eraser. |
| Space, `b` | Paint the building, or its whole block, which is underlined. |
| `u`, `y` | Undo, and redo. |
| `n`, `r`, `d` | Add a worker, or rename or drop the chosen one. |
| `t` | Set the days until the plane, the hours in a day, the time at a dwelling and the walking pace. |
| `s` | Suggest transfers. Enter makes the chosen one, and suggests the next. |
| `v` | Show the chosen worker's route and numbered list. |
| `p` | Write `sheets.html` in the folder, to print from a browser. |
| `q` | Quit. The folder's `plan.json` is saved as you go. |

On the screen `B2` is a building of worker B's with two dwellings, `·2` is unassigned, and `B+` has
ten or more. `⌂` is a building that isn't visited, and `@` is the base.

## The map
A map is a text file. Each row is drawn between bars, and then its buildings are listed from left
to right as `NAME=DWELLINGS`. A line that begins with `//` is a comment.

    name: Cove
    metres per square: 25
    |.o.o.~~.o.| House 1=1; House 2=2; Elders' lodge=12
    |@####==###|
    |..o..~~...| School=0

`.` is land, `~` water, `#` a path, `=` a bridge, `o` a building, and `@` the spot on a path where
the crew starts and ends each day. Paths join side to side, never corner to corner, and a building
needs one beside it. A building with no dwellings is a landmark, and any other needs its own name.

## What's proved
- Each building, with all of its dwellings, is on its owner's list once and on no other, or else is
  on the unassigned list. Painting changes only the buildings painted, and dropping a worker leaves
  everybody else's area as it was.
- Every distance is the length of a walk that stays on paths and bridges, and a day's walking counts
  each leg from the base, through its visits and back.
- A worker is on time only if a path reaches each of their buildings, their days have as many visits
  as they have dwellings, each day fits the working hours, and no day comes after the plane.

## What's checked on every call
A transfer is suggested only after a check that it moves the giver's buildings and no others, that
both areas are then connected by paths, and that both estimates are under the heaviest load. It's
proved that no suggestion gets round the check, and that an area which passes it is connected.

## What's only tested
Reading the map, and finding doors and blocks. That distances are the shortest, that the walking
order is near the shortest, and the figure given for days, including a suggestion's. That a helpful
transfer is found when one building would do. The screen, undo, saving and the printed pages.

On a town of 2,950 buildings and 15 workers, opening the map, suggesting and printing each take a
second or two. Suggesting takes 20 seconds if one worker has the whole of that town.
