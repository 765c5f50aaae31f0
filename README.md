# Census Walking Areas
Paint a remote settlement into work areas that each census taker can finish before the plane comes
back. The program puts each area in a walking order, estimates its days, suggests border transfers
that ease the heaviest load, and prints a map and a numbered list for each worker. Each evening
you record what's done, and it plans what's left.

Build it with `stet build`, and give it a map and a folder to keep the work in:

    tmp/main maps/tern-inlet.txt tmp/tern-inlet

Press `n` to add three workers. Then press `A`, paint a few blocks with the arrows and `b`, and do
the same for `B` and `C`. `s` evens out the loads, and `p` writes the pages. When they come back,
`m` records the day's work, `e` ends the day, and `s` and `p` plan the next.

| Key | What it does |
|-|-|
| arrows, `,` `.` | Go from building to building. `g` goes to the next that's unassigned and unfinished. |
| Tab, `A` to `Z` | Choose the worker to paint for. `x` chooses the eraser. |
| Space, `b` | Paint the building, or its whole block, which is underlined. |
| `u`, `y` | Undo, and redo. |
| `n`, `r`, `d` | Add a worker, or rename or drop the chosen one. `d` asks first. |
| `t` | Set the days until the plane, the hours in a day and on the last day, the time at a dwelling and the walking pace. |
| `s` | Suggest transfers that ease the heaviest load, or failing that, another worker who's late. Enter makes the chosen one, and suggests the next. |
| `v` | Show the chosen worker's route and numbered list. |
| `m` | Mark what's done on the chosen list. Right and left count one more or fewer, and Space finishes or clears a building. Tab goes to the next list, and Esc leaves. |
| `e` | End the day, after asking. The plane is a day nearer, and the lists count from the next day. |
| `p` | Write `sheets.html` in the folder, to print from a browser. A large map comes in parts too. If the plan or the map then changes, the screen says "Pages out of date". |
| `q` | Quit. The folder's `plan.json` is saved as you go. |

On the screen `B2` is a building of worker B's with two dwellings left, `·2` is unassigned, `B+`
has ten or more left, and `B✓` is finished. `⌂` is a building that isn't visited, and `@` is the
base. On a list, "7 of 10" is a building with seven dwellings left.

If the plane comes at midday, count that day, and give it fewer hours under `t`. The mark on each
worker's bar, "late" and the pages then go by the real time, such as 1 day and 2 hours. Loads and a
list's days are still counted in full working days.

## The map
A map is a text file. Each row is drawn between bars, and then its buildings are listed from left
to right as `NAME=DWELLINGS`. A name can't contain `=`. A comment begins with `//`, and needs a line
of its own.

    name: Cove
    metres per square: 25
    |.o.o.~~.o.| House 1=1; House 2=2; Elders' lodge=12
    |@####==###|
    |..o..~~...| School=0

`.` is land, `~` water, `#` a path, `=` a bridge, `o` a building, and `@` the spot on a path where
the crew starts and ends each day. Paths join side to side, never corner to corner, and a building
needs one beside it. A building with no dwellings is a landmark, and any other needs its own name.
If a painted building is missing from the map, the plan remembers whose it was until it's back.
It remembers any building's count in the same way.

## What's proved
The proofs start from the map as it was read, and cover the calls that return. They don't rule out a
panic. `stet prove --list-claims` lists the claims.

- **Lists.** Each dwelling of the map is counted once: as done, as left on its owner's list and no
  other, or as left and unassigned. A finished building is no stop, and comes at the end of its
  list. Painting changes only the buildings painted, and dropping a worker leaves everybody else's
  area as it was.
- **What's done.** While the program runs, only marking, undo and redo change a count. A mark
  changes one building's count at most, and nothing else in the plan. A building never has more
  dwellings done than the map gives it. That a mark goes to the highlighted row, what it sets the
  count to, and that counts outlast a restart or a wrong map, are only tested.
- **Missing buildings.** Painting, adding or renaming a worker and making a suggestion never forget
  whose a missing building was, and dropping a worker forgets only theirs. That they're noticed when
  the plan is opened, and saved with it, is only tested.
- **Walking.** A door is on the path beside its building that's nearest to the base, and a building
  has "no path" only if no walk from the base passes it. Every distance is the shortest walk that
  stays on paths and bridges. A day's walking counts each leg from the base, through its visits and
  back.
- **Days.** A worker's days follow their list. They visit each of its buildings that has a path, as
  often as it has dwellings left, and no others. A day ends only when the next visit wouldn't fit.
- **On time.** A worker is on time exactly when a path reaches each of their stops, and their list,
  in its order, can be divided among the days before the plane so that each day fits in its hours.
- **Warnings.** A worker has "no path" exactly when one of their stops has none, and "overtime"
  exactly when one of their days is longer than a working day, whatever other warnings they have.
  That each is then shown and printed, and in what order, is only tested.
- **A short last day.** Ending any day but the last takes a full day off the time before the plane,
  and the short day keeps its hours. It also keeps them when another row of `t` changes, unless the
  hours in a day come down to them, and then it's "all". What left and right set it to is only
  tested.
- **Where a list begins.** A list is a loop, and beginning it at another stop or walking it backward
  wouldn't save a whole day, or keep its worker from being late. Buildings with no path come last. A
  worker who's called late might still finish by taking the stops in a different order.
- **Loads.** A load is the time until the worker is back from their final visit, with each earlier
  day counted in full, plus the visits that have no path. It's never less than the visits and the
  walking take. It's rounded up, by less than a tenth of a full day. A worker is "late" exactly when
  their load, before that rounding, is more than the time before the plane. So with a short last
  day, the same figure can be late for one worker and on time for another.
- **The screen and the paper.** Whatever keys are pressed, the lists, loads and suggestions that the
  screen draws from are those of the present plan, and an open list is the chosen worker's. `p`
  writes pages that are made from those same lists, one for each worker. How they're turned into
  text and maps is only tested, as is the order of the rows while a list is being marked.
- **Enter** makes the suggestion in the chosen row, and no other key on that screen changes the
  plan. Afterward the worker who's eased has a smaller load. Everybody else has the same list as
  before, or a load that's under what that worker had.
- **Undo.** Until you quit, undo brings back the plan from before each change, and redo brings back
  the one that was just undone.
- **Asking first.** Apart from undo and redo, the crew gets smaller only while `d`'s question is
  open, and the day changes only while `e`'s is. What they say, that only Enter goes ahead, and that
  the worker who's dropped is the one who was named, are only tested.
- **Saving.** The program takes a change as saved only once it has been written. It tries to save
  before each search for transfers, and on leaving, unless it's killed outright. If that last try
  fails, it prints to the terminal instead. That what it prints is the plan, and that the plan is
  saved as you go and reads back, are only tested.

## What's checked on every call
Each step of a suggestion has to pass a check: it moves some of the giver's buildings and no others,
each of those has a path and isn't begun, both areas are then connected by paths, and both of their
new loads are under the one that's being eased. Unless that's the heaviest, the taker mustn't end up
late. An area is connected if its worker can walk between its buildings without passing a spot where
only other workers have visits left, so it may still look scattered on the map. Buildings that are
finished or have no path needn't be connected.

It's proved that no suggestion gets round the check, and that one which passes it does this:

- It eases a worker who has the heaviest load. Or else it eases one who's late, in one step, and
  makes nobody late.
- It leaves the crew, terms, day and counts alone.
- It moves no building that has no path, or where work has begun.
- The loads that it was judged by are those that its areas really get.
- After all of its steps, everybody who took part has a connected area, and less than the eased
  worker had.
- Everybody else has the same list and load as before, even one who tied for the heaviest, and an
  area of theirs that was connected still is.

Suggesting nothing would pass all of that, so see below.

## What's only tested
- Reading the map, and finding blocks.
- That the walking order is near the shortest, and is begun elsewhere only to save a whole day
  or to keep its worker from being late.
- That a plan from before the last day could be short opens with "all", and prints as it did.
- That a helpful transfer is found when one building would do, or when two workers share a single
  street. Elsewhere the search can miss one, so painting by hand may still do better.
- That the heaviest load is tried first, and then the other late workers, from the heaviest down.
- That the check accepts every area that's connected, and the count of an area's pieces.
- What the screen and the pages say: the names, numbers, totals, days, bars and drawn routes, the
  time before the plane, and the words for each suggestion or for finding none. What each key does,
  apart from Enter on a suggestion.
- That "Pages out of date" is shown just while the folder's pages are of another plan or map.
- That each number and mark is printed in at least 6 points, and what a map's parts show. The sizes
  are worked out from the page's SVG and style sheet, and not measured in a browser.
- That the plan is saved a fifth of a second after a change and reads back the same, and that a
  kill, a power cut or a failing disk during a save leaves the old plan or the new one.

On a town of 2,950 buildings and 15 workers, opening the map, suggesting and printing each take a
second or two, and the last few suggestions take up to five. Larger areas are slower: a suggestion
there has taken 20 seconds with six workers, 25 with the whole town painted for one, and four
minutes with two. Going on to the other late workers has added up to two and a half seconds with
a dozen workers or more, and about four with a crew of four. No key stops a search.
`slow/even_out.sh` times the searches on that town.
