// A map as JSON. Its rectangles wouldn't be enough, since they don't say where an empty tile
// belongs, or which of two crossing walls goes through.
import json { Json }
import ./geometry { Axis, Rect }
import ./item_list { Item, weights_by_id }
import ./tree { Node, join }

// The code recurses over the tree, so a map from outside has to be shallow enough for the stack.
// Updates and adoption come nowhere near this.
const max_saved_depth = 50_000

// The tree is written flat, with each wall after its two sides, so that JSON's own limit on nesting
// doesn't apply.
data Saved is Json { frame: Rect, parts: List<Part> }
type Part = tile(Item) | wall(Axis)

pub data BadSave { reason: Text }

BadSave is Shown {
  fn text(self) -> Text { "this isn't a saved layout: {@reason}" }
}

pub fn save(frame: Rect, root: Node?) -> Text {
  var parts = List<Part>()
  if root is some(node) { add_parts(node, edit parts) }
  json.encode(Saved { frame, parts })
}

fn add_parts(node: Node, edit parts: List<Part>) {
  match node {
    :leaf(item) => parts.push(:tile(item))
    :wall(wall) => {
      add_parts(wall.first, edit parts)
      add_parts(wall.second, edit parts)
      parts.push(:wall(wall.axis))
    }
  }
}

pub fn load(text: Str) -> (Rect, Node?) fails BadSave {
  saved = json.decode<Saved>(text) catch e { fail BadSave { reason: "{e}" } }
  _ = weights_by_id(saved.parts.filter_map(part => if part is :tile(item) {
    some(item)
  } else {
    none
  })) catch e {
    fail BadSave { reason: "{e}" }
  }

  var unjoined = List<(Node, Int)>()
  for part in saved.parts {
    match part {
      :tile(item) => unjoined.push((:leaf(item), 0))
      :wall(axis) => {
        (second, second_depth) = unjoined.pop() else fail BadSave { reason: "a wall has no sides" }
        (first, first_depth) = unjoined.pop() else fail BadSave { reason: "a wall has one side" }
        depth = max(first_depth, second_depth) + 1
        if depth > max_saved_depth {
          fail BadSave { reason: "its walls nest over {max_saved_depth} deep" }
        }

        unjoined.push((join(axis, first, second), depth))
      }
    }
  }

  if unjoined.size > 1 { fail BadSave { reason: "a wall is missing" } }
  (saved.frame, unjoined.pop()?.0)
}
