// A treemap that stays recognizable while its weights change and its items come and go.

pub module

import ./core/adopt { adopt }
import ./core/flip
import ./core/geometry { Room }
import ./core/group_path
import ./core/groups { groups_in }
import ./core/heirs { heirs_of }
import ./core/item_list { can_be_shown, items_of, by_id }
import ./core/moves { compare, compare_groups }
import ./core/rename
import ./core/reweigh { reweigh }
import ./core/saved
import ./core/tree { Node, count_in, deepest_map, tiles_of }
import ./core/weightless { Placeholders, has_only_placeholders, placeholders_among }
import ./laws/adoption
import ./laws/area
import ./laws/cover
import ./laws/filling { have_no_groups }
import ./laws/grouping { are_whole, groups_of }
import ./laws/improvement { are_improvements, lead_to }
import ./laws/keeping
import ./laws/locality { are_local }
import ./laws/places
import ./laws/renaming { is_new_path, is_renamed }
import ./laws/reports { has_id, has_path, reports_groups, reports_tiles }
import ./laws/rest { is_at_rest }
import ./laws/saving
import ./laws/sides { keep_sides, keeps_walls, never_cross }
import ./laws/sliding { has_same_ids, keeps_order }
import ./laws/soundness { is_sound }
import ./laws/stayers
import ./place { first_map, first_map_beside, place_newcomers }
import ./repair { repair }

// A whole number from 0 to 1,000,000. For fractions of a pixel, scale the frame up.
pub type Coordinate = geometry.Coordinate

// A whole number that isn't negative, such as cents or bytes.
pub type Weight = geometry.Weight

// The names of a group and of those around it, outermost first. There may be up to 100.
pub type GroupPath = group_path.GroupPath

pub type Rect = geometry.Rect
pub type Item = item_list.Item
pub type Tile = tree.Tile
pub type Group = groups.Group
pub type Move = moves.Move
pub type GroupMove = moves.GroupMove
pub type Flip = flip.Flip
pub type Placement = adopt.Placement
pub type ItemError = item_list.ItemError
pub type BadSave = saved.BadSave
pub type MapError = adopt.MapError
pub type RenameError = rename.RenameError

// A rectangle's long side over its short one.
pub type Ratio = F64 where it >= 1.0

// A frame that's divided among items. It never changes, and a copy shares its memory.
pub type Layout { pub readonly frame: Rect, root: Node? }
  claim is_sound(@root) and saving.is_shallow(@root) and are_whole(@root)

pub data Options {
  // More flips give better shapes, and fewer give a steadier picture.
  max_flips: Size = 4,

  // No flip is spent on a tile that's at least this close to square.
  good_enough: Ratio = 2.0,

  // A new frame to stretch the layout to, as when a window is resized.
  frame: Rect? = none,
}

pub data Update {
  layout: Layout,

  // One for each item that stayed, even if its tile didn't move, or it changed group.
  moves: List<Move>,

  // The newcomers' tiles in the new layout, and the departed items' tiles in the old one.
  arrivals: List<Tile>,
  departures: List<Tile>,

  // In the order that they were made, which was after all the other changes.
  flips: List<Flip>,

  // What became of the groups, reported in the same way as the tiles.
  group_moves: List<GroupMove> = [],
  group_arrivals: List<Group> = [],
  group_departures: List<Group> = [],
}

// A map for an update's items, before its flips.
type Refit =
  // No item or group kept its place, unless it's a placeholder. The map has had its flips already,
  // and is the same whatever the options.
  | first_layout(Node?)
  | unflipped(Node, Placeholders)

fn Refit.root(self) -> Node? {
  match self {
    :first_layout(root) => root
    :unflipped(root, _) => root
  }
}

// Makes a first layout, which an update with the same items and the default options leaves as it
// is. With no items, it has no tiles.
pub fn Layout.new(frame: Rect, items: [Item]) -> Layout fails ItemError {
  claim if succeeds { can_be_shown(items) }
  claim if fails error and can_be_shown(items) { error is :too_deep and may_be_too_deep(items) }
  claim if succeeds {
    result.frame == frame and shows_exactly(result.tiles(), items)
  }

  claim if succeeds and every item in items { item.weight > 0 } {
    is_at_rest(result.root, frame, Options {}.good_enough)
  }

  claim never panics except ["deep recursion"]
  claim terminates

  root = refit(none, frame, items).root()
  proof soundness.has_just(root, items)
  Layout { frame, root }
}

// Takes over a map that was made some other way, and leaves every tile exactly where it is. Until
// the first update, a tile's weight is its area.
pub fn Layout.adopt(frame: Rect, placements: [Placement]) -> Layout fails MapError {
  claim if succeeds {
    result.frame == frame and adoption.reproduces(result.tiles(), placements)
  }

  claim if fails error { adoption.is_deserved(error, frame, placements) }
  claim never panics except ["deep recursion"]
  claim terminates

  if placements.is_empty() { return Layout { frame, root: none } }

  Layout { frame, root: adopt(frame, placements) }
}

// Restores exactly the layout that `to_json` saved.
pub fn Layout.from_json(text: Str) -> Layout fails BadSave {
  claim if succeeds { saved.holds_map(text, result.frame, result.root) }
  claim never panics
  claim terminates

  (frame, root) = saved.load(text)
  Layout { frame, root }
}

pub fn Layout.to_json(self) -> Text {
  claim Layout.from_json(result) == self
  claim never panics except ["deep recursion"]
  claim terminates

  saved.save(@frame, @root)
}

// One tile for each item. A tile whose item weighs little or nothing may be empty.
pub fn Layout.tiles(self) -> List<Tile> {
  claim result == tiles_of(@root, @frame) and keeps_order(@root, result)
  claim keep_sides(@root, result, groups_of(@root, @frame), [])
  claim every item: Item {
    result.count(tile => tile.item == item) == count_in(@root, item)
  }

  claim every id: Text { result.count(tile => tile.item.id == id) <= 1 }
  claim result.is_empty() or cover.is_exact(result, @frame)
  claim area.matches_weights(result, @frame)
  claim area.hides_weightless(result)
  claim result.is_empty() or result.sum(tile => tile.item.weight) > 0
  claim never panics except ["deep recursion"]
  claim terminates

  root = @root else return []
  proof cover.covers_room(root, Room.of(@frame))
  proof area.shares_frame(root, @frame)
  proof area.weightless_are_empty(root, Room.of(@frame))
  proof area.weights_add_up(root, Room.of(@frame))
  proof places.uses_are_tiles(root, Room.of(@frame))
  proof sliding.keeps_own_order(root, Room.of(@frame))
  proof sides.keeps_own_sides(root, @frame)
  root.tiles(Room.of(@frame))
}

// One for each group that has an item in it. They're in the order of the tiles, and each comes
// before those inside it.
pub fn Layout.groups(self) -> List<Group> {
  claim result == groups_of(@root, @frame)
    and grouping.are_all_groups(result, tiles_of(@root, @frame))
  claim every group in result { grouping.is_covered(group, tiles_of(@root, @frame)) }
  claim every group in result { group.weight > 0 or group.rect.is_empty() }
  claim never panics except ["deep recursion"]
  claim terminates

  root = @root else return []
  proof grouping.lists_all_groups(root, Room.of(@frame))
  proof grouping.weightless_are_empty(root, Room.of(@frame), 0)
  groups_in(root, Room.of(@frame))
}

// Returns the layout in which the item `id` is called `new_id`, which no other item may be. Nothing
// moves, and an update that lists it by its new id treats it as one that stayed.
pub fn Layout.rename_item(self, id: Str, new_id: Str) -> Layout fails RenameError {
  claim succeeds == (has_id(@tiles(), id) and (new_id == id or not has_id(@tiles(), new_id)))
  claim if fails error {
    error == if has_id(@tiles(), id) { :id_in_use(new_id) } else { :unknown_id(id) }
  }

  claim if succeeds and new_id == id { result == self }
  claim if succeeds and new_id != id {
    result.frame == @frame and is_renamed(@root, result.root, @frame, :item(id, new_id))
  }

  claim never panics except ["deep recursion"]
  claim terminates

  proof renaming.lists_what_it_holds(@root, @frame)
  root = rename.rename_item(@root, id, new_id)
  proof renaming.keeps_rules(@root, root, @frame, :item(id, new_id))
  Layout { frame: @frame, root }
}

// Returns the layout in which `new_name` replaces the last name in the group's `path`, there and in
// the paths of all that's inside it. No other group may have the new path. Nothing moves, and an
// update that uses the new paths treats the group and its contents as having stayed.
pub fn Layout.rename_group(self, path: [Text], new_name: Str) -> Layout fails RenameError {
  spec is_taken = any group in @groups() {
    group.path != path and is_new_path(path, group.path, :group(path, new_name))
  }

  claim succeeds == (has_path(@groups(), path) and not is_taken)
  claim if fails error {
    if has_path(@groups(), path) {
      error is :path_in_use(other) and is_new_path(path, other, :group(path, new_name))
    } else {
      error == :unknown_group(path)
    }
  }

  claim if succeeds and path.last() == new_name { result == self }
  claim if succeeds and path.last() != new_name {
    result.frame == @frame and is_renamed(@root, result.root, @frame, :group(path, new_name))
  }

  claim never panics except ["deep recursion"]
  claim terminates

  proof renaming.lists_what_it_holds(@root, @frame)
  root = rename.rename_group(@root, path, new_name)
  proof renaming.keeps_rules(@root, root, @frame, :group(path, new_name))
  Layout { frame: @frame, root }
}

// Returns the layout for `items`, which lists everything that's to be shown, in any order.
pub fn Layout.update(self, items: [Item], options: Options = Options {}) -> Update fails ItemError {
  // Any items that can be shown are, and no others.
  claim if succeeds {
    can_be_shown(items) and shows_exactly(result.layout.tiles(), items)
  }

  claim if succeeds { result.layout.frame == (options.frame else @frame) }
  claim if fails error and can_be_shown(items) { error is :too_deep and may_be_too_deep(items) }

  // Every move, arrival and departure is reported, and none that didn't happen.
  claim if succeeds {
    reports_tiles(result, @tiles(), result.layout.tiles())
      and reports_groups(result, @groups(), result.layout.groups())
  }

  // Flips are limited, each improves the worst shape that it touches, and each changes one wall.
  claim if succeeds { result.flips.size <= options.max_flips }
  claim if succeeds {
    frame = result.layout.frame
    lead_to(result.flips, tiles_of(@refitted(frame, items).root(), frame), result.layout.tiles())
  }

  claim if succeeds {
    (frame, last) = (result.layout.frame, result.layout.root)
    are_improvements(result.flips, @refitted(frame, items).root(), last, frame, options.good_enough)
      and are_local(result.flips, @refitted(frame, items).root(), last, frame)
  }

  // What stays keeps its side of each wall, unless a flip moves it.
  claim if succeeds {
    keep_sides(@root, result.layout.tiles(), result.layout.groups(), result.flips)
  }

  claim if succeeds and result.flips.is_empty() { never_cross(result.moves, result.group_moves) }
  claim if succeeds and result.flips.is_empty() and has_same_ids(@tiles(), items) {
    keeps_order(@root, result.layout.tiles())
  }

  // If nothing keeps its place, the newcomers get a first layout.
  claim if succeeds
      and result.group_moves.is_empty()
      and every move in result.moves { move.changed_group } {
    result.flips.is_empty() and result.layout == Layout.new(result.layout.frame, items)
  }

  // A layout that's at rest stays as it is while nothing changes.
  claim if succeeds and shows_exactly(@tiles(), items) and result.layout.frame == @frame {
    if is_at_rest(@root, @frame, options.good_enough) {
      result.flips.is_empty() and result.layout == self
    }
  }

  // It always answers or refuses.
  claim never panics except ["deep recursion"]
  claim terminates

  frame = options.frame else @frame
  unflipped = @refitted(frame, items)
  (layout, flips) = unflipped.repaired(frame, options)
  update = @report_change_to(layout, flips)

  spec (first, last) = (unflipped.root(), update.layout.root)
  proof sides.walls_keep_sides(@root, first, last, update.flips, frame)
  proof stayers.stayers_have_moves(
    @root, @frame, first, last, frame, update.moves, update.group_moves,
  )
  update
}

// What `refit` makes of this layout, with its claims in terms of the tiles.
fn Layout.refitted(self, frame: Rect, items: [Item]) -> Refit fails ItemError {
  claim if succeeds { can_be_shown(items) }
  claim if fails error and can_be_shown(items) { error is :too_deep and may_be_too_deep(items) }
  claim if succeeds {
    is_sound(result.root()) and saving.is_shallow(result.root()) and are_whole(result.root())
  }

  claim if succeeds { shows_exactly(tiles_of(result.root(), frame), items) }
  claim if succeeds and has_same_ids(tiles_of(@root, @frame), items) {
    keeps_order(@root, tiles_of(result.root(), frame))
  }

  spec is_unchanged = shows_exactly(tiles_of(@root, @frame), items)
  claim if succeeds and is_unchanged { identical(result.root(), @root) }
  claim if succeeds and is_unchanged { result is not :unflipped(_, some(_)) }

  claim if succeeds { keeps_walls(@root, result.root()) }

  next = refit(@root, frame, items)
  proof soundness.has_just(next.root(), items)
  proof sliding.same_ids_keep_order(@root, @frame, next.root(), frame, items)
  proof if @root is some(node) { places.holds_items(node) }
  prove if is_unchanged {
    every item: Item { count_in(@root, item) == items.count_of(item) }
  }

  prove if is_unchanged {
    every item in items { count_in(@root, item) > 0 }
  }

  proof rest.same_items_keep_map(@root, next.root(), items)
  next
}

// Spends the update's flips.
fn Refit.repaired(self, frame: Rect, options: Options) -> (Layout, List<Flip>) {
  proved require is_sound(@root()), saving.is_shallow(@root()), are_whole(@root())
  spec map = result.0.root
  spec made = result.1
  claim result.0.frame == frame and made.size <= options.max_flips
  claim every item: Item { count_in(map, item) == count_in(@root(), item) }
  claim if made.is_empty() { identical(map, @root()) }
  claim lead_to(made, tiles_of(@root(), frame), tiles_of(map, frame))
  claim are_improvements(made, @root(), map, frame, options.good_enough)
  claim are_local(made, @root(), map, frame)
  claim match self {
    :first_layout(_) => made.is_empty()
    :unflipped(root, none) => made.is_empty() or not is_at_rest(root, frame, options.good_enough)
    :unflipped(_, some(_)) => true
  }

  :unflipped(root, placeholders) = self else {
    proof improvement.no_flips_keep_rules(@root(), frame, options.good_enough)
    return (Layout { frame, root: @root() }, [])
  }

  (flipped, flips) = repair(root, frame, options.max_flips, options.good_enough, placeholders)
  proof soundness.has_just(flipped, soundness.items_in(root))
  proof places.same_tiles(root, flipped)
  (Layout { frame, root: flipped }, flips)
}

// Says what became of each of this layout's tiles and groups in the next one.
fn Layout.report_change_to(self, take layout: Layout, take flips: List<Flip>) -> Update {
  claim identical(result.layout, old layout) and result.flips == old flips
  claim reports_tiles(result, @tiles(), result.layout.tiles())
  claim reports_groups(result, @groups(), result.layout.groups())
  claim if keep_sides(@root, result.layout.tiles(), result.layout.groups(), []) {
    never_cross(result.moves, result.group_moves)
  }

  changes = compare(@tiles(), layout.tiles())
  group_changes = compare_groups(@groups(), layout.groups())
  proof sides.moves_never_cross(
    @root,
    @frame,
    layout.tiles(),
    layout.groups(),
    changes.moves,
    group_changes.moves,
  )
  Update {
    layout,
    moves: changes.moves,
    arrivals: changes.arrivals,
    departures: changes.departures,
    flips,
    group_moves: group_changes.moves,
    group_arrivals: group_changes.arrivals,
    group_departures: group_changes.departures,
  }
}

// Slides the walls, closes the spaces of departures, and splits a member for each newcomer.
fn refit(previous: Node?, frame: Rect, items: [Item]) -> Refit fails ItemError {
  proved require is_sound(previous), saving.is_shallow(previous), are_whole(previous)
  claim if succeeds { can_be_shown(items) }
  claim if fails error and can_be_shown(items) { error is :too_deep and may_be_too_deep(items) }
  claim if succeeds {
    every item: Item { count_in(result.root(), item) == items.count_of(item) }
  }

  claim if succeeds {
    saving.is_shallow(result.root()) and are_whole(result.root())
  }

  claim if succeeds { sliding.slides_if_it_can(previous, result.root(), items) }
  claim if succeeds { keeps_walls(previous, result.root()) }
  claim if succeeds and not stayers.any_stays(previous, result.root()) {
    result is :first_layout(root)
      and identical(root, first_map(items, frame, Options {}.good_enough))
  }

  claim if succeeds and result is :unflipped(_, placeholders) {
    identical(placeholders, placeholders_among(items, previous))
  }

  var unplaced = by_id(items)
  spec listings = unplaced
  heirs = heirs_of(items)
  kept = if previous is some(root) { reweigh(root, heirs, edit unplaced) } else { none }
  placeholders = placeholders_among(items, previous)
  good_enough = Options {}.good_enough
  next: Refit = match kept {
    none => :first_layout(first_map(items, frame, good_enough))
    some(root) if has_only_placeholders(root, placeholders, items) =>
      :first_layout(first_map_beside(root, frame, items_of(unplaced), items, good_enough))
    some(root) => :unflipped(place_newcomers(root, frame, items_of(unplaced), items), placeholders)
  }

  // With no newcomers, the walls have only slid.
  prove if kept is not none and unplaced.size == 0 { identical(next.root(), kept) }
  proof soundness.has_just(next.root(), items)
  if next.root() is some(root) and root.depth() > deepest_map { fail :too_deep }

  proof keeping.keeps_all_walls(previous, kept, next.root(), items, heirs, listings)
  next
}

// Walls can't be forced too deep without groups, or with fewer tiles than it takes to nest so deep.
pub spec fn may_be_too_deep(items: [Item]) -> Bool {
  not have_no_groups(items) and items.size > 50_001
}

// Each item has one tile, which carries its id, weight and group, and there are no other tiles.
pub spec fn shows_exactly(tiles: [Tile], items: [Item]) -> Bool {
  every item: Item {
    tiles.count(tile => tile.item == item) == items.count_of(item)
  }
}
