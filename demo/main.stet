// Prints an animated SVG of a disk whose folders grow, shrink, come and go. The left map is
// updated, and the right one is laid out afresh each day.
import random
import treemap { Item, Layout, Rect }

const days = 30
const frame = Rect.sized(560, 420)
const names = """
  photos music video mail backups games docs code cache logs books maps fonts notes
  scans models drafts voice slides builds trash data tools art taxes comics talks labs
  """

// Each day's folders and their sizes.
fn history() -> List<List<Item>> {
  var rng = random.new(7), unused = names.words().list().reversed(), folders = List<Item>()
  var snapshots = List<List<Item>>()
  for day in 0..days {
    for edit folder in folders { folder.weight = folder.weight * (84 + rng.below(35)) / 100 }
    if day % 5 == 4 { _ = folders.remove(rng.below(folders.size)) }

    for _ in 0..if day == 0 { 20 } else { Int(day % 4 == 2) } {
      id = unused.pop() else panic("there are enough names")
      folders.push(Item { id, weight: 1000 + rng.below(90).pow(2) })
    }

    snapshots.push(folders)
  }

  snapshots
}

// An item's rectangle on each day. While it's absent, that's a point where it appears or vanishes.
fn track(id: Str, layouts: [Layout]) -> List<Rect> {
  found = layouts.map(layout => {
    tiles = layout.tiles()
    tiles.first_where(tile => tile.item.id == id)?.rect
  })

  seen = found.filter_map(rect => rect)
  var nearest = seen.first() else return []
  var rects = List<Rect>()
  for rect in found {
    nearest = rect else nearest
    rects.push(rect else center_of(nearest))
  }

  rects
}

fn center_of(rect: Rect) -> Rect {
  (x, y) = ((rect.left + rect.right) / 2, (rect.top + rect.bottom) / 2)
  Rect { left: x, top: y, right: x, bottom: y }
}

// Each value is held for half a day, and then glides to the next.
fn animate(attribute: Str, rects: [Rect], value: fn(Rect) -> Int) -> Text {
  values = rects.map(rect => "{value(rect)};{value(rect)}").join(";")
  """
    <animate attributeName="{attribute}" values="{values}" dur="{days}s" repeatCount="indefinite"/>
    """
}

// The ids are the plain words in `names`. Ids from outside would have to be escaped.
fn panel(title: Str, left: Int, layouts: [Layout]) -> Text {
  var tiles = List<Text>()
  for at, id in names.words().list() {
    rects = track(id, layouts)
    start = rects.first() else continue

    // Each tile is an inner picture, which clips its color and its label.
    tiles.push("""
      <svg x="{start.left}" y="{start.top}" width="{start.width()}" height="{start.height()}">
        {animate("x", rects, r => r.left)}
        {animate("y", rects, r => r.top)}
        {animate("width", rects, r => r.width())}
        {animate("height", rects, r => r.height())}
        <rect x="2" y="2" width="{frame.width()}" height="{frame.height()}" fill="hsl({at * 137 % 360} 60% {70 + at % 3 * 6}%)"/>
        <text x="8" y="19">{id}</text>
      </svg>
      """)
  }

  """
    <g transform="translate({left} 44)"><text y="-12" font-size="17">{title}</text>{tiles.join("\n")}</g>
    """
}

fn main() {
  var updated = List<Layout>(), afresh = List<Layout>(), layout = Layout.new(frame, [])
  for folders in history() {
    layout = layout.update(folders).layout
    updated.push(layout)
    afresh.push(Layout.new(frame, folders))
  }

  picture = """
    <svg xmlns="http://www.w3.org/2000/svg" viewBox="0 0 1180 484" font-family="sans-serif" font-size="13" fill="#222">
    <rect width="1180" height="484" fill="white"/>
    {panel("Updated", 20, updated)}
    {panel("Laid out afresh", 600, afresh)}
    </svg>
    """
  Console.print(picture)
}
