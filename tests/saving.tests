import random
import treemap { BadSave, Group, Item, Layout, Rect }
import ./helpers {
  expect_sound, filed, items_of, numbered, path_of, random_items, rect, rect_of, refusal,
}
import ./save_text { save_text, tile_part, vertical_wall }

test "a restored layout has the same tiles, and the same future" (
  frame: Rect,
  weights: List<u8>,
  seed: u32,
) {
  var rng = random.new(seed)
  items = numbered([1] + weights.map(weight => Int(weight)))
  layout = Layout.new(frame, random_items(edit rng, 10)).update(items).layout
  restored = Layout.from_json(layout.to_json())
  expect restored.frame == frame and restored.tiles() == layout.tiles()

  next = random_items(edit rng, 20)
  expect restored.update(next).layout.tiles() == layout.update(next).layout.tiles()
}

test "any id is restored" (id: Text) {
  layout = Layout.new(Rect.sized(4, 4), [Item { id, weight: Int.max_value() }])
  expect Layout.from_json(layout.to_json()).tiles() == layout.tiles()
}

fn document(parts: [Text]) -> Text { save_text(Rect.sized(4, 2), parts) }

test "the format stays as it is" {
  text = document([tile_part("a", 3), tile_part("b", 1), vertical_wall])
  expect Layout.new(Rect.sized(4, 2), items_of([("a", 3), ("b", 1)])).to_json() == text
  expect rect_of(Layout.from_json(text), "b") == rect(3, 0, 4, 2)
  expect Layout.new(Rect.sized(4, 2), []).to_json() == document([])
  expect Layout.from_json(document([])).tiles().is_empty()
}

test "a damaged save is refused" {
  text = each(
    "",
    document([vertical_wall]),
    document([tile_part("a", 1), vertical_wall]),
    document([tile_part("a", 1), tile_part("b", 1)]),
    document([tile_part("a", 1), tile_part("a", 1), vertical_wall]),
    document([tile_part("a", 0)]),
    document([tile_part("a", -1)]),
    document([tile_part("a", Int.max_value()), tile_part("b", 1), vertical_wall]),
    document([tile_part("a", 1)]).replace(`"left":0`, `"left":5`),
  )
  expect Layout.from_json(text) fails BadSave { .. }
}

test "a refusal says what's wrong with the save" {
  expect refusal(() => Layout.from_json(document([
    tile_part("a", 1),
    tile_part("a", 1),
    vertical_wall,
  ]))) == "this isn't a saved layout: more than one item has the id a"
  expect Layout.from_json(document([vertical_wall])) fails BadSave { reason: "a wall has no sides" }
  expect Layout.from_json(document([tile_part("a", 1), vertical_wall])) fails BadSave {
    reason: "a wall has one side",
  }

  expect Layout.from_json(document([tile_part("a", 1), tile_part("b", 1)])) fails BadSave {
    reason: "a wall is missing",
  }
}

test "a field that isn't known is ignored, and isn't saved again" {
  layout = Layout.new(Rect.sized(4, 2), items_of([("a", 1)]))
  noted = layout.to_json().replace(`"parts":`, `"note":"x","parts":`)
  expect noted != layout.to_json()
  expect Layout.from_json(noted) == layout and Layout.from_json(noted).to_json() == layout.to_json()
}

test "every short list of parts is restored if it's one map, and otherwise refused" {
  choices: List<Text> = [tile_part("a", 0), tile_part("b", 1), tile_part("c", 2), vertical_wall]
  for size in 1..=5 {
    for number in 0..(4).pow(size) {
      picks = List.filled_by(size, at => (number >> (2 * at)) & 3)
      text = document(picks.map(pick => choices[pick]))
      items =
        picks.filter(pick => pick < 3).map(pick => Item { id: ["a", "b", "c"][pick], weight: pick })

      // A tile adds a piece, and a wall makes two pieces one.
      pieces =
        List.filled_by(size, at => picks[..at + 1].sum(pick => if pick == 3 { -1 } else { 1 }))
      is_one_map = pieces.all(count => count >= 1) and pieces.last() == 1
      if is_one_map and Set.of(items).size == items.size and items.any(item => item.weight > 0) {
        expect_sound(Layout.from_json(text), items)
        expect Layout.from_json(text).to_json() == text
      } else {
        expect Layout.from_json(text) fails BadSave { .. }
      }
    }
  }
}

test "a save keeps the groups" {
  text = document([
    tile_part("a", 1, path_of("x/y")),
    tile_part("b", 2, path_of("x")),
    vertical_wall,
    tile_part("c", 1),
    vertical_wall,
  ])
  layout = Layout.from_json(text)
  expect_sound(layout, filed([("x/y/a", 1), ("x/b", 2), ("c", 1)]))
  expect layout.to_json() == text
  expect layout.groups() == [
    Group { path: ["x"], weight: 3, rect: rect(0, 0, 3, 2) },
    Group { path: ["x", "y"], weight: 1, rect: rect(0, 0, 1, 2) },
  ]
}

test "a save in which a group is broken up is refused" {
  (a, b, other) = (
    tile_part("a", 1, path_of("x/y")),
    tile_part("b", 1, path_of("x/y")),
    tile_part("c", each(0, 1), path_of(each("", "x", "y"))),
  )

  // In the second, a and b are side by side, but only until a flip or a departure.
  text = each(
    document([a, other, vertical_wall, b, vertical_wall]),
    document([a, b, other, vertical_wall, vertical_wall]),
  )
  expect Layout.from_json(text) fails BadSave { reason: "a group is broken up" }
}
