# Reviews

## 2027-01-07, after "A short day when the plane comes"
No bug found.

### What I tried
All of it was typed into the built program, on a terminal.
- 240 random maps with water, bridges, cabins, begun buildings and mostly a short last day, while
  marking, ending days, changing the time and taking 369 suggestions. The verdicts, loads, bars,
  metres, days, boxes and time before the plane matched a separate model. Each suggestion eased the
  heaviest load and left its areas connected.
- Keys typed ahead, pasted text, long and Inuktitut names, and windows down to one cell.
- Four signals and a closed terminal just after a change. The change was saved each time.
- A plan that's empty, cut short or linked from outside its folder, which is refused. A map that's
  cut short, has Windows line ends or has every house renamed. A folder that's reached by a link, or
  removed while open.
- The town of 2,950 buildings, with 2 to 120 workers.

### For the owner to decide
README.md or NOTES.md allows each of these. I saw each one, and it could hurt. The worst is first.
Cove is the ticket's map and crew, and the rows of `t` that aren't given are as in a new plan.

1. **A slip can't be undone after quitting.** On Cove, press `d`, `e` and `q`. At the next start
   Ana and her area are gone, it's day 2, and there's "nothing to undo". Neither key asks first,
   and no key sets the day back.
2. **`s` can leave a worker late whom a swap would save.** With 1 day, give Ana H1 and H2, and Ben
   H3 and H4. Ana has 1.2 days, late, and `s` finds no transfer. If they swap H2 and H4, both are on
   time.

       name: Swap
       metres per square: 50
       |.oo| H1=14; H2=9
       |@##|
       |.oo| H3=11; H4=6

3. **A worker can be "late" whom another order would save.** Give Ana all of this map, with 2 days
   and 3 hours on the last. Her list is S, W, E, N, and she's late by 24 minutes. N, W, E, S is just
   as short a loop, and ends exactly at the plane.

       name: Cross
       metres per square: 200
       |....o....| N=11
       |....#....|
       |....#....|
       |....#....|
       |.o##@##o.| W=10; E=1
       |....#....|
       |....o....| S=4

4. **The paper and the screen drift apart with no warning.** On Cove, print, finish H1, leave the
   list and open it again. H2 is now stop 1, though it's 2 on Ana's page, so marking by number marks
   the wrong building. And after `d`, `sheets.html` still has Ana's page until `p` is pressed again.
5. **A search can take minutes, and no key stops it.** On test/town.py's town, with rows 0 to 62
   for one worker and the rest for another, the first four suggestions took about 9 seconds each,
   and the fifth took 4 minutes. I don't count that as a bug, since each has over 190 days of work.
   With 15 workers and the whole town painted for one, each took about 25 seconds, and Ctrl-C waited
   for the search to end. With 6 workers the slowest took 20.
6. **A "connected" area can be scattered.** On that town, a worker who began with nothing was given
   a block in row 3, and next one in row 51, about a kilometre south, since a street with no doors
   joins them.
7. **A late worker's page doesn't say what won't fit.** On Cove with 2 days and 1 hour on the last,
   Ana's page says that there isn't time, but lists all of H3 under "day 2", which is 100 minutes of
   visits.
8. **Correcting a building's name leaves its count behind.** Finish H1, and rename it H1a on the
   map. Its 10 dwellings are left again, and unassigned. The start names H1 as missing, but doesn't
   say that work was recorded there.
9. **The 27th worker is "area A" too,** on the pages. The large town needs about 120 workers to
   finish in four days.
