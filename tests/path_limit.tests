// A group's path may have 100 names, however the layout is made.
import treemap { BadSave, Layout, Rect }
import ./helpers { bills, expect_sound, filed, path_of, placed, tips }
import ./save_text { save_text, tile_part }

test "a path may have 100 names, and no more" {
  layout = Layout.new(Rect.sized(600, 400), bills)
  longest = bills + tips + filed([("x/".repeat(100) + "tax", 50)])
  expect_sound(Layout.new(layout.frame, longest), longest)
  expect_sound(layout.update(longest).layout, longest)

  too_long = bills + tips + filed([("x/".repeat(101) + "tax", 50)])
  expect Layout.new(layout.frame, too_long) fails :long_path("tax")
  expect layout.update(too_long) fails :long_path("tax")
}

test "an adopted tile may have a path of 100 names, and no more" {
  frame = Rect.sized(3, 3)
  expect Layout.adopt(frame, placed([("x/".repeat(100) + "a", frame)])).groups().size == 100
  expect Layout.adopt(frame, placed([("x/".repeat(101) + "a", frame)])) fails :long_path("a")
}

fn save_with_path(size: Size) -> Text {
  save_text(Rect.sized(4, 2), [tile_part("a", 1, path_of("x/".repeat(size - 1)))])
}

test "a save may have a path of 100 names, and no more" {
  expect Layout.from_json(save_with_path(100)).groups().size == 100
  expect Layout.from_json(save_with_path(101)) fails BadSave { .. }
}

test "any name in the longest path may be replaced" {
  layout = Layout.new(Rect.sized(600, 400), filed([("x/".repeat(100) + "a", 1), ("b", 1)]))
  size = each(1, 50, 100)
  expect_sound(
    layout.rename_group(List.filled(size, Text("x")), "y"),
    filed([("x/".repeat(size - 1) + "y/" + "x/".repeat(100 - size) + "a", 1), ("b", 1)]),
  )
}
