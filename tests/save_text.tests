// Writes the text of a save without the package's help, to check its format, or to get a map that
// no other call would make.
import json
import treemap { GroupPath, Item, Rect }

pub const vertical_wall = `{"wall":"vertical"}`
pub const horizontal_wall = `{"wall":"horizontal"}`

// The weight needn't be one that an item can have.
pub fn tile_part(id: Text, weight: Int, group: GroupPath? = none) -> Text {
  rest = if group is some(path) { ",\"group\":{json.encode(path)}" } else { "" }
  `{"tile":{"id":` + "{json.encode(id)},\"weight\":{weight}{rest}}}"
}

pub fn part_for(item: Item) -> Text {
  tile_part(item.id, item.weight, if item.group.is_empty() { none } else { item.group })
}

// The parts of a row of tiles, with this wall between them. Each has one more wall around it than
// the one before, except the last.
pub fn row_parts(items: [Item], wall: Str = vertical_wall) -> List<Text> {
  items.map(part_for) + List.filled(items.size - 1, Text(wall))
}

// Each wall comes after its two sides.
pub fn save_text(frame: Rect, parts: [Text]) -> Text {
  `{"frame":{`
    + "\"left\":{frame.left},\"top\":{frame.top},\"right\":{frame.right},\"bottom\":{frame.bottom}"
    + `},"parts":[`
    + parts.join(",")
    + "]}"
}
