# Notes

## Rules that must always hold
1. Every dwelling is counted exactly once: done, left on one worker's list, or left and unassigned.
2. A building is never split: all of its dwellings go to one worker.
3. A suggested transfer leaves both workers able to walk between all of their unfinished buildings
   that have a path, and never moves one that has none.
4. A suggestion eases a worker who has the heaviest load, or else eases a late worker and makes
   nobody late. Everybody who takes part in it ends with less than the eased worker's load, and
   nobody else's changes. So when two workers tie for the heaviest, it can ease one and leave the
   other as heavy as before.
5. A walking estimate never takes a shortcut across water.
6. Nobody is shown as on time whose remaining visits and walking don't fit before the plane. Nobody
   is shown as late whose loop would fit, if begun at any of its stops and in either direction.
7. What I've painted isn't lost: it's there when I come back, and I can undo a slip. Opening a
   wrong map never costs me anything that I painted.
8. A suggestion never moves a building where work has begun.
9. Only marking, or undoing or redoing it, changes what I've recorded as done.
10. The short day is always the last one before the plane, however many days I end or add.
11. No single key drops a worker or ends the day.
12. No warning about a worker hides another.

## Other rules
These are the ones that neither SPEC.md nor README.md gives.

### Time
- A new plan has 3 days of 7 hours, 20 minutes at each dwelling, and a pace of 50 metres a minute.
- The last day has "all" the hours of the others, as in a new plan, or fewer, down to 1. "All"
  follows the hours in a day.
- While the last day is short, the screen says so above the crew, as in "Last day: 2 hours", and the
  pages give each load as in "1.3 days of 1 day and 2 hours". A late worker's list may have more on
  that day than its hours allow.
- `e` changes nothing when only one day is left. `t` never changes which day it is.

### Lists and warnings
- A list is a short loop, but not always the shortest. It's begun at another stop or walked backward
  only if that saves a whole day or keeps its worker from being late, and then it takes the quickest
  way round. Whole days are the load rounded up, so they count the visits that have no path. With a
  short last day, changing the time before the plane can therefore change a list's order and load.
- Each day is filled with the visits that leave time to walk back to the base, so a large building
  may take its one worker more than a day. A visit that no working day has room for gets a long day
  of its own. A visit that has no path is in no day, and its trip isn't counted.
- A worker's warnings come in the order "late", "no path", "overtime", on the screen and on the crew
  leader's page, and their own page has a sentence for each. On the screen, those that don't fit
  beside the load go on a row under it, and the colour is the first one's.
- On the screen's map, a stop's number shows only its last two digits. On paper it's whole.

### What's done
- A building is *begun* if any of its dwellings are done, and *finished* if all are. Its count stays
  with it when it's painted or erased or its worker is dropped, and is in its present area's "done".
  Routes, days, loads, warnings, the boxes to tick and the counts beside each worker and
  "Unassigned" all go by the dwellings left. A finished building has no number on its list, reads as
  in "10 done", and has no label on its worker's printed map.
- Once anything is done, the screen and the crew leader's page show the total, and her table has
  each area's done and left. Her map has `✓` for a finished building.
- A list that's open for marking keeps its rows' order and numbers until it's left or the worker is
  changed. Undo there goes on past the marks, to earlier changes of any kind. If an undo or a redo
  takes a building from the area, its row goes, and one that's new to the list comes last with no
  number. The list stays its worker's while they're in the crew.

### Areas and workers
- An area is connected if its worker can walk between all of its doors without passing a spot where
  only other workers have doors. Unassigned buildings don't get in the way, so streets with no doors
  on them can join parts that look separate on the map. A building that's finished or has no path
  needn't be reached, blocks nobody and is in none of the area's pieces. A finished building's door
  still lets its own worker by.
- A block is the buildings along one stretch of path between junctions, on both sides.
- Two workers can't share a name, whatever its case. Their letters move up when a worker is dropped.
  They start again after Z, so the crew leader's map can't then tell every area apart.
- The question for `d` names the worker and their dwellings left, and the one for `e` names the day.
  Neither is asked if it would change nothing. Enter goes ahead, Esc cancels, and letters do
  nothing, even `q`. Undo and redo don't ask, though they may take back a new worker, or redo a drop
  or the end of a day.

### Suggestions
- `s` looks for transfers in this order, and all but the first search try only the two dozen
  likeliest at a time.
  1. A worker who has the heaviest load gives a building or a block at the border.
  2. If that would save them nothing, the next ones go with it.
  3. A neighbour first passes something on, to make room. The two steps are undone together.
  4. One who ties for the heaviest takes from another, if both then have less.
  5. Another late worker gives, in one step, to a worker who isn't late before or after. They're
     tried heaviest first and then by letter, until one can be eased. The screen says whom the
     transfers ease, and names everybody who has the heaviest load.
- A transfer takes along whatever it would cut off from the giver, such as the rest of a dead end.
  The giver keeps the piece with a begun building, or else the one with the most left. If a begun
  building would still have to go, the transfer isn't offered.
- A worker with nothing left to walk to has no border, so may be offered any part of the giver's
  area. Of several who have nothing left at all, only the first is.
- Unassigned buildings are never part of a suggestion.
- Easing the heaviest load may make somebody late who was on time, if they end under that load. So a
  crew that's too small is evened out until all are late.
- When no transfer is found, the screen names every worker whose area is in pieces. If a worker with
  the heaviest load has only buildings that are begun or have no path, it says so, and names the
  first. It also names a begun building that may have been in the way.

### The pages
- On a page that's 18 cm wide, every stop's number, and every letter, `?`, `✓` and `@` on the crew
  leader's map, appears in at least 6 points. A landmark's name may be smaller. A map that can't
  manage that in 18 cm by 13 is printed whole, with a larger `@`, and then in numbered parts that
  are outlined on the whole. Each part fits on a page, has labels of at least 7 points, and overlaps
  its neighbours, so a building near an edge may be in two. A part with no labelled building is left
  out.
- Only `p` writes the pages. Those of another plan or map are out of date even if they'd read the
  same, and so are pages that can't be read. A map's comments and spacing don't count. Nothing is
  said if there's no sheets.html, and one that's moved or replaced is noticed at the next key.

### The folder and the map
- The plan is saved a fifth of a second after a change, or once a slow key has been dealt with. If
  that fails, the screen says so and it's tried again.
- A folder can be open in one window at a time.
- Old plans and old pages are still understood. A plan from before there were counts opens on day 1,
  with nothing done, and one from before the last day could be short opens with "all". Pages from
  before there was "Pages out of date" count as up to date if they're just what `p` would write when
  they're found, and otherwise as out of date.
- The plan knows buildings by name, and one that's new on the map is unassigned. A plan that's
  damaged, or is for another hamlet, is refused and left as it is.
- While the map lacks a painted building, or gives it no dwellings, it's on no list and in no count
  or load, and is named at each start. Once it's back it's the same worker's, whatever their name or
  letter is by then. Only dropping the worker forgets it, and undoing that remembers it again.
- A count is remembered while the map lacks its building or gives it fewer dwellings, even if the
  building has no worker, though it then isn't named at the start. Marking it down or clearing it
  meanwhile replaces the remembered count, and marking it up changes nothing.
- A number outside its range is refused: up to 10,000 dwellings in a building or metres in a square,
  366 days, 24 hours a day, a day's minutes at a dwelling, and 1,000 metres a minute. A short last
  day has to have fewer hours than the others.
