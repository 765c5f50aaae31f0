# Census Walking Areas
Paint a remote settlement into work areas that each census taker can finish before the plane comes
back.

Build it with `stet build`, and try the sample hamlet:

    tmp/main maps/tern-inlet.txt tmp/tern-inlet

## The map
A map is a text file. Each row is drawn between bars, and then its buildings are listed from left
to right as `NAME=DWELLINGS`. A line that begins with `//` is a comment.

    name: Cove
    metres per square: 25
    |.o.o.~~.o.| House 1=1; House 2=2; Elders' lodge=12
    |@####==###|
    |..o..~~...| School=0

`.` is land, `~` water, `#` a path, `=` a bridge, `o` a building, and `@` the spot on a path where
the crew starts and ends each day. Paths join side to side, never corner to corner. A building with
no dwellings is a landmark, and any other needs a name of its own.
