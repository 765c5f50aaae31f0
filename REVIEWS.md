# Reviews

## 2027-01-07, after "A short day when the plane comes"
No bug found.

### What I tried
All of it was typed into the built program, on a terminal.
- 240 random maps with water, bridges, cabins, begun buildings and mostly a short last day, while
  marking, ending days, changing the time and taking 369 suggestions. The verdicts, loads, bars,
  metres, days, boxes and time before the plane matched a separate model. Each suggestion eased the
  heaviest load and left its areas connected.
- Keys typed ahead, pasted text, long and Inuktitut names, and windows down to one cell.
- Four signals and a closed terminal just after a change. The change was saved each time.
- A plan that's empty, cut short or linked from outside its folder, which is refused. A map that's
  cut short, has Windows line ends or has every house renamed. A folder that's reached by a link, or
  removed while open.
- The town of 2,950 buildings, with 2 to 120 workers.

### For the owner to decide
README.md or NOTES.md allows each of these. I saw each one, and it could hurt. The worst is first.
Cove is the ticket's map and crew, and the rows of `t` that aren't given are as in a new plan.

1. **A slip can't be undone after quitting.** On Cove, press `d`, `e` and `q`. At the next start
   Ana and her area are gone, it's day 2, and there's "nothing to undo". Neither key asks first,
   and no key sets the day back.
2. **`s` can leave a worker late whom a swap would save.** With 1 day, give Ana H1 and H2, and Ben
   H3 and H4. Ana has 1.2 days, late, and `s` finds no transfer. If they swap H2 and H4, both are on
   time.

       name: Swap
       metres per square: 50
       |.oo| H1=14; H2=9
       |@##|
       |.oo| H3=11; H4=6

3. **A worker can be "late" whom another order would save.** Give Ana all of this map, with 2 days
   and 3 hours on the last. Her list is S, W, E, N, and she's late by 24 minutes. N, W, E, S is just
   as short a loop, and ends exactly at the plane.

       name: Cross
       metres per square: 200
       |....o....| N=11
       |....#....|
       |....#....|
       |....#....|
       |.o##@##o.| W=10; E=1
       |....#....|
       |....o....| S=4

4. **The paper and the screen drift apart with no warning.** On Cove, print, finish H1, leave the
   list and open it again. H2 is now stop 1, though it's 2 on Ana's page, so marking by number marks
   the wrong building. And after `d`, `sheets.html` still has Ana's page until `p` is pressed again.
5. **A search can take minutes, and no key stops it.** On test/town.py's town, with rows 0 to 62
   for one worker and the rest for another, the first four suggestions took about 9 seconds each,
   and the fifth took 4 minutes. I don't count that as a bug, since each has over 190 days of work.
   With 15 workers and the whole town painted for one, each took about 25 seconds, and Ctrl-C waited
   for the search to end. With 6 workers the slowest took 20.
6. **A "connected" area can be scattered.** On that town, a worker who began with nothing was given
   a block in row 3, and next one in row 51, about a kilometre south, since a street with no doors
   joins them.
7. **A late worker's page doesn't say what won't fit.** On Cove with 2 days and 1 hour on the last,
   Ana's page says that there isn't time, but lists all of H3 under "day 2", which is 100 minutes of
   visits.
8. **Correcting a building's name leaves its count behind.** Finish H1, and rename it H1a on the
   map. Its 10 dwellings are left again, and unassigned. The start names H1 as missing, but doesn't
   say that work was recorded there.
9. **The 27th worker is "area A" too,** on the pages. The large town needs about 120 workers to
   finish in four days.

## 2027-01-07, a second look
One small bug found.

### The bug
**A building with no path hides its worker's "overtime".** Give Ana just Camp on this map, in a new
plan. She has "1.1 days, overtime", and her page says that some stops take more than a working day
to reach, visit and walk back from. Now paint Cabin for her too, and press `p`.

    name: Far
    metres per square: 1000
    |@###########~.|
    |...........o~o| Camp=1; Cabin=1

- **The right answer:** she's still warned of the long day, as well as of Cabin. NOTES.md says that
  a visit that no working day has room for "is marked 'overtime'", and makes no exception. Camp
  still takes 7 hours and 40 minutes of a 7-hour day, with 22 km on foot.
- **What it did:** the screen and the crew leader's page say only "no path". Ana's page drops the
  sentence about the long day, and lists Camp as a plain "day 1". Nothing on the screen, in `v` or
  on either page mentions overtime.

### What I tried
All of it was in the built program, on a terminal. I read the pages as text, and not in a browser.
- Doing exactly a day's list and then ending the day, on 2,300 paintings of the sample and about
  15,000 random maps. A worker who was on time became late just twice, as in 3 below.
- 3,000 random crews with begun, finished and unassigned buildings, taking suggestions until they
  stopped. Where one worker then showed the heaviest load, no allowed move of one building would
  have lowered that figure.
- Keys that a list or a dialog doesn't offer, markup in a worker's name, and nine workers on 80 by 24.
- Saving and printing that fail, a save that then recovers, and Ctrl-Z just after a change, followed
  by `fg`, `kill`, `exit` or a closed terminal. No change was lost.
- A second window on the same folder by other names, a map from a pipe, no terminal, and a dozen
  ways to write the folder. `work/.` is refused as an invalid path, though `.` and `work/` are taken.
- Odd text in a map's rows, and a map or a plan that's replaced while it's open.
- Times with work begun all over the large town, on a map of 600 by 600 squares, and with 10,000
  dwellings in a building. Each key took a few seconds at most.

### For the owner to decide
These are new, and the nine above still stand. I saw each one. The worst is first.

1. **A note at the end of a map's row can change a count, with no warning.** On Cove, write
   `Cabin=1 // 2021 count=0`. Cabin becomes a landmark and is on no list, so there are 27 dwellings
   in place of 28. With `count=4` there are 31. README.md allows only whole lines as comments, but
   such a note is refused only if it doesn't end in `=` and a number.
2. **One worker who can't be eased stops all suggestions.** With 1 day, give Ana Flats, Ben the rest
   and Cy nothing. Ana and Ben are both late, and `s` finds no transfer, since Ana's load is a little
   heavier. Painting H3 for Cy puts Ben on time.

       name: Flats
       metres per square: 50
       |.o....| Flats=25
       |@#####|
       |..ooo.| H1=8; H2=8; H3=8

3. **A worker who keeps exactly to her list can become "late".** Give Ana all of this map, with 3
   days and 5 hours on the last. She's on time. Mark her day 1, which is the first four stops and 5
   of H9, and press `e`. She's late, since H2 has moved from before H3 to the end. The rest of the
   list that she already has would still fit.

       name: Shore
       metres per square: 200
       |o#.o#oo.| H1=2; H2=3; H3=10; H4=4
       |o#.o####| H5=3; H6=2
       |o#oo#ooo| H7=3; H8=6; H9=10; H10=2; H11=1; H12=2
       |.@######|

4. **Files that change while the program is open aren't noticed.** On Cove, correct H3 to 9 on the
   map and press `p`: Ana's page still has 25 dwellings, and not 29. A `plan.json` that's restored
   from a backup meanwhile is overwritten at the next change, along with its counts.
5. **Long names can't be told apart while marking.** "Nunavut Housing Corp unit 12" and "unit 14"
   both read "Nunavut Housing Cor…" in `m`, even in a window of 160 columns. That leaves the numbers,
   which may no longer be those on the paper.
6. **"Overtime" doesn't say which stop, or how long its day is.** On Far, with just Camp, the list
   has a plain "day 1", and the page says only "some stops".
