# Notes

## Open questions
- **When is an area "connected by paths"?** Any two buildings of a hamlet are joined by some path,
  so that alone would say nothing. Here an area is connected if its worker can walk between all of
  its doors without passing a spot where only other workers have doors. Unassigned buildings don't
  get in the way.
- **What about a dwelling that no path reaches, such as a cabin on an island?** It can be painted,
  and comes last on its list, marked "no path". Its visits are counted and the trip isn't, so that
  area is never shown as on time. Nor is it connected, so it takes no part in a suggested transfer.
- **What is a block?** The map gives none, so a block is the buildings along one stretch of path
  between junctions, on both sides.

## Rules that must always hold
1. Every dwelling is on exactly one list, or is shown as unassigned.
2. A building is never split: all of its dwellings go to one worker.
3. A suggested transfer leaves both areas connected by paths.
4. A suggested transfer eases the heaviest load, and leaves nobody else with one as heavy.
5. A walking estimate never takes a shortcut across water.
6. Nobody is shown as on time whose visits and walking don't fit before the plane.
7. What I've painted isn't lost: it's there when I come back, and I can undo a slip.
