# Census Walking Areas
This is a terminal program for the leader of a census crew, who has a few days in a remote
settlement before the plane comes back. You paint the map into an area for each worker. The program
puts each area in a walking order, estimates its days, suggests border transfers that ease the
heaviest load, and prints a map and a numbered list for each worker. Each evening you record what's
done, and it plans what's left.

## An example
Build the program, and give it a map and a new folder to keep the work in.

    stet build
    tmp/main maps/cove.txt tmp/cove

Cove has four houses on one street, and a cabin across the water. Press these keys in turn.

| Keys | What they do | What the screen then says |
|-|-|-|
| `n`, `Ana`, Enter | Add a worker, and choose her. | Ana has "0 dwellings". |
| `b` | Paint the block at the cursor for her. | Ana has "27 dwellings" and "1.4 days on time". |
| `t`, Left, Down, Left, Left, Left, Enter | Allow 2 days of 4 hours. | Ana has "2.5 days late". |
| `n`, `Ben`, Enter | Add a second worker, and choose him. | Ben has "0 dwellings". |
| `g`, Space | Go to what's unassigned, and paint it for him. | "Cabin: 1 dwelling, Ben, no path." |
| `s` | Ask for transfers. | The first is "Ana (2.5→1.6 days) gives Ben (0.1→1.0 days): H1". |
| Enter | Make that transfer. | Ana has "1.6 days on time", and "No border transfer was found to ease Ana's load". |
| `p` | Write the pages. | "Open tmp/cove/sheets.html in a browser to print it." |
| `A`, `m`, Space | That evening, choose Ana and mark her first stop as finished. | H2 has "10 of 10 done". |
| Esc, `e` | Leave her list, and ask to end the day. | "End day 1?" |
| Enter | End it. | "Day 2, plane in 1 day", and "Pages out of date". |
| `p` | Write tomorrow's pages. | "Pages out of date" has gone. |
| `q` | Quit. The same command opens the plan again. | |

For a hamlet of a more usual size, open maps/tern-inlet.txt in the same way.

## The keys
| Key | What it does |
|-|-|
| arrows, `,` `.` | Go from building to building. `g` goes to the next that's unassigned and unfinished. |
| Tab, `A` to `Z` | Choose the worker to paint for. `x` chooses the eraser. |
| Space, `b` | Paint the building, or its whole block, which is underlined. |
| `u`, `y` | Undo, and redo. Undo goes back as far as when the program was started. |
| `n`, `r`, `d` | Add a worker, or rename or drop the chosen one. `n` and `r` ask for a name, and `d` asks if you're sure. |
| `t` | Set the days until the plane, the hours in a day and on the last day, the time at a dwelling and the walking pace. |
| `s` | Suggest transfers that ease the heaviest load, or failing that, another worker who's late. Enter makes the chosen one, and suggests the next. |
| `v` | Show the chosen worker's route and numbered list. |
| `m` | Mark what's done on the chosen list. Right and left count one more or fewer, and Space finishes or clears a building. Tab goes to the next list, and Esc leaves. |
| `e` | End the day, after asking. The plane is a day nearer, and the lists count from the next day. |
| `p` | Write `sheets.html` in the folder, to print from a browser. If the plan or the map then changes, the screen says "Pages out of date". |
| `q` | Quit. The folder's `plan.json` is saved as you go. |

## The screen
On the map, `B2` is a building of worker B's with two dwellings left, `·2` is unassigned, `B+` has
ten or more left, and `B✓` is finished. `⌂` is a building that isn't visited, and `@` is the base.
On a list, "7 of 10" is a building with seven dwellings left.

Beside the map is each worker's *load*, which is the time that their list takes. A worker is "on
time", or else has one or more of these warnings.

- "late" means that the load is more than the time before the plane, which is the mark on their bar.
- "no path" means that no path leads to one of their stops, so getting there isn't counted.
- "overtime" means that one visit, with the walk there and back, takes more than a working day.

If the plane comes at midday, count that day, and give it fewer hours under `t`. The mark on each
bar, "late" and the pages then go by the real time, such as 1 day and 2 hours. Loads and a list's
days are still counted in full working days, so the same figure can be late for one worker and on
time for another.

## The map
A map is a text file. Each row is drawn between bars, and then its buildings are listed from left
to right as `NAME=DWELLINGS`. A name can't contain `=`. A comment begins with `//`, and needs a line
of its own.

    name: Two Rivers
    metres per square: 25
    |.o.o.~~.o.| House 1=1; House 2=2; Elders' lodge=12
    |@####==###|
    |..o..~~...| School=0

`.` is land, `~` water, `#` a path, `=` a bridge, `o` a building, and `@` the spot on a path where
the crew starts and ends each day. Paths join side to side, never corner to corner, and a building
needs one beside it. A building with no dwellings is a landmark, and any other needs its own name.

## What's proved
The proofs start from the map as it was read, and cover the calls that return. They don't rule out a
panic. `stet prove --list-claims` lists the claims.

- **Lists.** Each dwelling of the map is counted once: as done, as left on its owner's list and no
  other, or as left and unassigned. A finished building is no stop, and comes at the end of its
  list. Painting changes only the buildings painted, and dropping a worker leaves everybody else's
  area as it was.
- **What's done.** While the program runs, only marking, undo and redo change a count. A mark
  changes one building's count at most, and nothing else in the plan. A building never has more
  dwellings done than the map gives it.
- **Missing buildings.** If the plan has a painted building that the map lacks, then painting,
  adding or renaming a worker and making a suggestion never forget whose it was. Dropping a worker
  forgets only theirs.
- **Walking.** A door is on the path beside its building that's nearest to the base, and a building
  has "no path" only if no walk from the base passes it. Every distance is the shortest walk that
  stays on paths and bridges. A day's walking counts each leg from the base, through its visits and
  back.
- **Days.** A worker's days follow their list. They visit each of its buildings that has a path, as
  often as it has dwellings left, and no others. A day ends only when the next visit wouldn't fit.
- **Loads.** A load is the time until the worker is back from their final visit, with each earlier
  day counted in full, plus the visits that have no path. It's never less than the visits and the
  walking take. It's rounded up, by less than a tenth of a full day.
- **Warnings.** A worker is "late" exactly when their load, before that rounding, is more than the
  time before the plane. They have "no path" exactly when one of their stops has none, and
  "overtime" exactly when one of their days is longer than a working day.
- **On time.** A worker is on time exactly when a path reaches each of their stops, and their list,
  in its order, can be divided among the days before the plane so that each day fits in its hours.
- **Where a list begins.** A list is a loop, and beginning it at another stop or walking it backward
  wouldn't save a whole day, or keep its worker from being late. The stops with no path come after
  the others. A worker who's called late might still finish by taking the stops in another order.
- **A short last day.** Ending any day but the last takes a full day off the time before the plane,
  and the short day keeps its hours. It also keeps them when another row of `t` changes, unless the
  hours in a day come down to them, and then it's "all".
- **The screen and the paper.** Whatever keys are pressed, the lists, loads and suggestions that the
  screen draws from are those of the present plan, and an open list is the chosen worker's. `p`
  writes pages that are made from those same lists, one for each worker.
- **Making a suggestion.** Enter makes the suggestion in the chosen row, and no other key on that
  screen changes the plan. Afterward the worker who's eased has a smaller load. Everybody else has
  the same list as before, or a load that's under what that worker had.
- **Undo.** Until you quit, undo brings back the plan from before each change, and redo brings back
  the one that was just undone.
- **Asking first.** Apart from undo and redo, the crew gets smaller only while `d`'s question is
  open, and the day changes only while `e`'s is.
- **Saving.** The program takes a change as saved only once it has been written. It tries to save
  before each search for transfers, and on leaving, unless it's killed outright. If that last try
  fails, it prints to the terminal instead.

## What's checked on every call
The search for transfers only guesses, and each step that it proposes has to pass a check. The step
has to move some of the giver's buildings and no others, each of which has a path and isn't begun.
Both areas then have to be connected by paths, as NOTES.md defines that, and both of the new loads
have to be under the one that's being eased. Unless that's the heaviest, the taker mustn't end up
late.

It's proved that no suggestion gets round the check, and that these hold of one which passes it.

- It eases a worker who has the heaviest load. Or else it eases one who's late, in one step, and
  makes nobody late.
- It leaves the crew, the time, the day and the counts alone.
- It moves no building that has no path, or where work has begun.
- The loads that it was judged by are those that its areas really get.
- After all of its steps, everybody who took part has a connected area, and less than the eased
  worker had.
- Everybody else has the same list and load as before, even one who tied for the heaviest, and an
  area of theirs that was connected still is.

A search that suggested nothing would meet all of that, and what it finds is only tested.

## What's only tested
Tests check the following, and no proof does.

- **The map.** It's read as it's written, and its buildings are grouped into the right blocks.
- **The walking order.** It's near the shortest, and is begun elsewhere only to save a whole day or
  to keep its worker from being late.
- **Finding transfers.** A helpful transfer is found when one building would do, or when two workers
  share a single street. The heaviest load is tried first, and then the other late workers, from the
  heaviest down. The check accepts every area that's connected, and an area's pieces are counted
  correctly. Elsewhere the search can miss a transfer, so painting by hand may still do better.
- **The keys.** Each does what the table above says, and the example runs as shown. Left and right
  set the last day's hours. A mark sets the right count, in the highlighted row, and the rows hold
  still meanwhile. Only Enter goes ahead when `d` or `e` asks, and the worker who's dropped is the
  one who was named.
- **What's shown.** The screen and the pages have the right names, numbers, totals, days, bars,
  routes and time before the plane, and each of a worker's warnings in order. They have the right
  words for each question, for each suggestion and for finding none.
- **The pages.** "Pages out of date" is shown just while they're of another plan or map. Each number
  and mark is printed in at least 6 points, and a large map's parts show what they should. Those
  sizes are worked out from the page's SVG and style sheet, and not measured in a browser.
- **The saved plan.** It's saved a fifth of a second after a change, and reads back the same. A
  kill, a power cut or a failing disk during a save leaves the old plan or the new one. What's
  printed when the last save fails is the plan.
- **Wrong maps and old files.** A missing building is noticed when the plan is opened, and its
  worker and count outlast the wrong map. Plans and pages from earlier versions are understood.

## How long it takes
On a town of 2,950 buildings and 15 workers, opening the map, suggesting and printing each take a
second or two, and the last few suggestions take up to five. Larger areas are slower: a suggestion
there has taken 20 seconds with six workers, 25 with the whole town painted for one, and four
minutes with two. Going on to the other late workers has added up to two and a half seconds with
a dozen workers or more, and about four with a crew of four. No key stops a search.
`slow/even_out.sh` times the searches on that town.
