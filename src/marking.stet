// A list that's open for marking. It's being copied from paper, so its rows hold still.
import ./sheet { Sheet }

// `opened` is the list as it was when it was opened, and `chosen` is a row.
pub data Marking { opened: Frozen<Sheet>, chosen: Size = 0 }

// `number` is blank if the building was no stop on the list that was opened.
pub data Row { building: Size, number: Text }

// Returns an area's buildings in the order that they had. The area is the one that was opened,
// unless an undo or a redo has changed it since, and then any that are new come last.
pub fn Marking.rows(self, area: [Size]) -> List<Row> {
  claim is_permutation(result.map(row => row.building), area)

  var places = Map<Size, Size>()
  for at, line in @opened.lines { places[line.building] = at }
  area.sorted_by(building => places.get(building) else places.size).map(building => Row {
    building,
    number: if places.get(building) is some(at) { @opened.number(at) } else { "" },
  })
}
