# Notes

## Open questions
- Does rule 11 allow a fault to be mended that no ticket names? `s` missed a rare transfer between
  two workers who tie for the heaviest. I took it that it does, so that's now found with "all" hours
  too, but only where nothing was offered before.

## Rules that must always hold
1. Every dwelling is counted exactly once: done, left on one worker's list, or left and unassigned.
2. A building is never split: all of its dwellings go to one worker.
3. A suggested transfer leaves both workers able to walk between all of their unfinished buildings
   that have a path, and never moves one that has none.
4. A suggestion eases a worker who has the heaviest load, or else eases a late worker and makes
   nobody late. Everybody who takes part in it ends with less than the eased worker's load, and
   nobody else's changes. So when two workers tie for the heaviest, it can ease one and leave the
   other as heavy as before. Loads go by the dwellings left.
5. A walking estimate never takes a shortcut across water.
6. Nobody is shown as on time whose remaining visits and walking don't fit before the plane. Nobody
   is shown as late whose loop would fit, if begun at any of its stops and in either direction.
7. What I've painted isn't lost: it's there when I come back, and I can undo a slip. Opening a
   wrong map never costs me anything that I painted.
8. A suggestion never moves a building where work has begun.
9. Only marking, or undoing or redoing it, changes what I've recorded as done.
10. The short day is always the last one before the plane, however many days I end or add.
11. With "all" hours on the last day, every list, load, verdict, suggestion and page is as it was
    before a day could be short, apart from the faults mended since: there are more warnings, and
    more suggestions where none was found. Those apply with any hours.
12. No single key drops a worker or ends the day.
13. No warning about a worker hides another.

## Other rules
- A new plan has 3 days of 7 hours, 20 minutes at each dwelling, and a pace of 50 metres a minute.
- The last day has "all" the hours of the others, as in a new plan, or fewer, down to 1. "All"
  follows the hours in a day. If those come down to the last day's number, it becomes "all".
- The time before the plane is the earlier days in full, and the last day's hours. A worker whose
  load is more than that is "late", and the mark on each bar stands at that time.
- Loads and a list's days are counted in full working days, even if the last is short. So a late
  worker's list may have more on that day than its hours allow.
- While the last day is short, the screen says so above the crew, as in "Last day: 2 hours". The
  pages then give each load against the real time, as in "1.3 days of 1 day and 2 hours".
- A building is *begun* if any of its dwellings are done, and *finished* if all are. Its count stays
  with it when it's painted or erased or its worker is dropped, and is in its present area's "done".
- Routes, days, loads, verdicts and the counts beside each worker and "Unassigned" go by the
  dwellings left.
- A finished building is no stop, and `g` skips it. It ends its list, after any that have no path,
  with no number or box, as in "10 done". A worker's printed map doesn't label it.
- A list shows any other begun building as "7 of 10", which is what's left, with a box for each.
- Once anything is done, the screen and the crew leader's page show the total, and her table has
  each area's done and left. Her map has `✓` for a finished building.
- A list that's open for marking keeps its rows' order and numbers until it's left or the worker is
  changed. If an undo or a redo there takes a building from the area, its row goes, and one that's
  new to the list comes last with no number. The list stays its worker's while they're in the crew.
- Undo in that list goes on past the marks, to earlier changes of any kind.
- `e` moves today on by one, and takes one from the days until the plane, unless only one is left.
  Lists count their days from today. `t` doesn't change which day it is.
- Each day is a loop from the base, filled with the visits that leave time to walk back. A large
  building may take its one worker more than a day.
- The estimate counts every day but the last in full, and is rounded up to a tenth of a day.
- No list takes more whole days than its loop would from another stop, in either direction. Whole
  days are the estimate rounded up, so they count the visits that have no path, which stay last.
- A list begins elsewhere only if that saves a whole day or keeps its worker from being late, and
  then takes the quickest way round. So changing the time before the plane can change a list's order
  and its load, if the last day is short.
- A loop is short but not always the shortest, so a worker may be late whom another loop would save.
- A visit that no working day has room for gets a long day of its own, and is marked "overtime".
  One with no path is in no day, so it's never that.
- A worker has each of "late", "no path" and "overtime" that applies, in that order, on the screen
  and on the crew leader's page. Their own page has a sentence for each. On the screen, those that
  don't fit beside the load go on a row under it, and the colour is the first one's.
- A door is on whichever path beside the building is nearest to the base.
- An area is connected if its worker can walk between all of its doors without passing a spot where
  only other workers have doors. Unassigned buildings don't get in the way. So streets with no doors
  on them can join parts that look separate on the map.
- For "connected" and pieces, a finished building needn't be reached and blocks nobody, and its door
  still lets its own worker by.
- A block is the buildings along one stretch of path between junctions, on both sides.
- A building that no path reaches, such as a cabin on an island, comes last on its list, marked "no
  path". Its visits are counted and the trip isn't, so its worker is never shown as on time. It
  plays no part in whether an area is connected, or in the count of its pieces.
- A transfer takes along whatever it would cut off from the giver, such as the rest of a dead end.
  The giver keeps the piece with a begun building, or else the one with the most left. If a begun
  building would still have to go, the transfer isn't offered.
- If a building or a block at the border would save the giver nothing, the next ones go with it.
- If no single transfer helps, a suggestion may have two steps, in which a neighbour first passes
  something on to make room. Each step leaves its two areas connected, and they're undone together.
- Failing that, one who ties for the heaviest may take from another, if both then have less.
- If nobody with the heaviest load can be eased, `s` goes on to the other late workers, heaviest
  first and then by letter, and offers transfers for the first whom it can ease. These have one
  step, and go to a worker who isn't late before or after. The screen says whom they ease, and names
  everybody who has the heaviest load.
- On a long border, those last four searches try only the two dozen likeliest transfers at a time.
- A worker with nothing left to walk to has no border, so may be offered any part of the giver's
  area. Of several who have nothing left at all, only the first is.
- When no transfer is found, the screen names every worker whose area is in pieces. If a worker with
  the heaviest load has only buildings that are begun or have no path, it says so, and names the
  first. It also names a begun building that may have been in the way.
- Easing the heaviest load may make somebody late who was on time, if they end under that load. So a
  crew that's too small is evened out until all are late.
- Unassigned buildings are never part of a suggestion.
- Two workers can't share a name, whatever its case. Their letters move up when a worker is dropped.
  They start again after Z, so the crew leader's map can't then tell every area apart.
- On the screen's map, a stop's number shows only its last two digits. On paper it's whole.
- On a page that's 18 cm wide, every stop's number, and every letter, `?`, `✓` and `@` on the crew
  leader's map, appears in at least 6 points. A landmark's name isn't a mark, and may be smaller.
- A map that can't manage that in 18 cm by 13 is printed whole, with a larger `@`, and then in
  numbered parts that are outlined on the whole. Each part fits on a page, has labels of at least 7
  points, and overlaps its neighbours, so a building near an edge may be in two. A part with no
  labelled building is left out.
- The plan is saved a fifth of a second after a change, or once a slow key has been dealt with. It's
  also saved before any search for transfers, and on leaving. If that fails, the screen says so and
  it's tried again, and on leaving the plan is printed instead.
- Undo goes back to when the program was started, and ends on quitting.
- `d` and `e` ask first, unless they'd change nothing. `d` names the worker and their dwellings
  left, and `e` names the day. Enter goes ahead, Esc cancels, and letters do nothing, even `q`. Undo
  and redo don't ask, though they may take back a new worker, or redo a drop or the end of a day.
- The sheets are written only by `p`, so press it again after a change.
- While the folder's `sheets.html` is of another plan or map, "Pages out of date" is shown under the
  map, even if the pages would read the same. A map's comments and spacing don't count. Nothing is
  said if there's no such file. One that's moved or replaced is noticed at the next key.
- Pages from before there was that warning count as up to date if they're just what `p` would write
  when they're found. Any others, or pages that can't be read, are out of date.
- A folder can be open in one window at a time.
- The map is a grid in a text file, as README.md describes. Nothing imports a GIS file.
- The plan knows buildings by name, and one that's new on the map is unassigned. A plan that's
  damaged, or is for another hamlet, is refused and left as it is.
- While the map lacks a painted building, or gives it no dwellings, it's on no list and in no count
  or load, and is named at each start. Once it's back it's the same worker's, whatever their name or
  letter is by then. Dropping the worker forgets it, and undoing that remembers it again. No
  other key forgets it.
- A count is remembered while the map lacks its building or gives it fewer dwellings, even if it's
  unassigned or its worker is dropped. Meanwhile no more count as done than the map has. Marking it
  down or clearing it then replaces the remembered count, and marking it up changes nothing.
- A missing building that has a count but no worker isn't named at the start.
- A plan from before there were counts opens on day 1, with nothing done. One from before the last
  day could be short opens with "all".
- A number outside its range is refused: up to 10,000 dwellings in a building or metres in a square,
  366 days, 24 hours a day, a day's minutes at a dwelling, and 1,000 metres a minute. A short last
  day has to have fewer hours than the others.
