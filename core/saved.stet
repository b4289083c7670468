// A map as JSON. Its rectangles wouldn't be enough, since they don't say where an empty tile
// belongs, or which of two crossing walls goes through.
import json { Json }
import ../laws/grouping { are_whole }
import ../laws/saving { depths_after, is_shallow, parts_in, parts_of }
import ../laws/soundness { is_sound }
import ./geometry { Axis, Rect }
import ./groups { has_broken_group }
import ./item_list { Item, by_id }
import ./tree { Node, deepest_map, join }

// The tree is written flat, with each wall after its two sides, so that JSON's own limit on nesting
// doesn't apply.
data Saved is Json { frame: Rect, parts: List<Part> }
pub type Part = tile(Item) | wall(Axis)

pub data BadSave { reason: Text }

BadSave is Shown {
  fn text(self) -> Text { "this isn't a saved layout: {@reason}" }
}

pub fn save(frame: Rect, root: Node?) -> Text {
  claim holds_map(result, frame, root)

  var parts = List<Part>()
  if root is some(node) { add_parts(node, edit parts) }
  json.encode(Saved { frame, parts })
}

// The text is JSON that lists this frame, and these tiles and walls.
pub spec fn holds_map(text: Str, frame: Rect, root: Node?) -> Bool {
  any saved: Saved {
    json.means(json.unmarked(text), saved)
      and saved.frame == frame
      and saved.parts == parts_in(root)
  }
}

fn add_parts(node: Node, edit parts: List<Part>) {
  claim parts == old parts + parts_of(node)

  match node {
    :leaf(item) => parts.push(:tile(item))
    :wall(wall) => {
      add_parts(wall.first, edit parts)
      add_parts(wall.second, edit parts)
      parts.push(:wall(wall.axis))
    }
  }
}

pub fn load(text: Str) -> (Rect, Node?) fails BadSave {
  claim if succeeds {
    holds_map(text, result.0, result.1)
      and is_sound(result.1)
      and is_shallow(result.1)
      and are_whole(result.1)
  }

  claim every frame: Rect {
    every root: Node? {
      if holds_map(text, frame, root) and is_sound(root) and is_shallow(root) and are_whole(root) {
        succeeds and result.0 == frame and result.1 == root
      }
    }
  }

  saved = json.decode<Saved>(text) catch e { fail BadSave { reason: "{e}" } }
  proof saving.only_map(saved.parts)
  root = assemble(saved.parts)
  if root is some(node) and has_broken_group(node) {
    fail BadSave { reason: "a group is broken up" }
  }

  (saved.frame, root)
}

fn assemble(parts: [Part]) -> Node? fails BadSave {
  claim succeeds == saving.make_one_map(parts)
  claim if succeeds { parts_in(result) == parts and is_shallow(result) }
  claim never panics

  _ = by_id(parts.filter_map(part => if part is :tile(item) { some(item) } else { none })) catch e {
    fail BadSave { reason: "{e}" }
  }

  proof saving.weights_among(parts)
  var unjoined = List<Node>()
  for done, part in parts {
    invariant parts[..done] == saving.parts_of_all(unjoined)
    invariant unjoined.sum(node => node.weight()) == saving.weight_among(parts[..done])
    invariant unjoined.sum(node => node.tile_count()) <= done
    invariant every node in unjoined { node.depth() <= deepest_map }
    invariant depths_after(parts[..done]) == unjoined.map(node => node.depth())

    proof saving.stays_broken(parts, done + 1)
    prove saving.weight_among(parts[..done]) <= saving.weight_among(parts) <= Int.max_value()
    match part {
      :tile(item) => unjoined.push(:leaf(item))
      :wall(axis) => {
        second = unjoined.pop() else fail BadSave { reason: "a wall has no sides" }
        first = unjoined.pop() else fail BadSave { reason: "a wall has one side" }
        if max(first.depth(), second.depth()) >= deepest_map {
          fail BadSave { reason: "its walls nest over {deepest_map} deep" }
        }

        // The new wall's totals can't overflow, since they're part of the whole map's.
        prove unjoined.sum(node => node.weight()) >= 0
        prove unjoined.sum(node => node.tile_count()) >= 0
        prove first.weight() + second.weight() <= saving.weight_among(parts[..done])
        prove first.tile_count() + second.tile_count() <= done
        unjoined.push(join(axis, first, second))
      }
    }
  }

  if unjoined.size > 1 { fail BadSave { reason: "a wall is missing" } }
  unjoined.pop()
}
