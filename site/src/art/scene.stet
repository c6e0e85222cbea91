// Draws a whole kitchen, in the room's centimeters. The glimpse, the test and the reveal all use
// this one view, and differ only in the viewBox of the <svg> that's round it.
import ../rules/decor { Decor }
import ../rules/rect { Rect }
import ../rules/room
import ../rules/things { Kind, Thing }
import ./furniture
import ./hangings
import ./trinkets

pub fn view_box(part: Rect) -> Text { "{part.left} {part.top} {part.width()} {part.height()}" }

pub fn outline(part: Rect) -> Text {
  "M{part.left} {part.top}H{part.right}V{part.bottom}H{part.left}z"
}

pub view Scene(things: [Thing], decor: Decor) {
  <g class="scene decor-{decor.name}">
    <Room/>
    for i, thing in things key i { <Placed thing={thing}/> }
  </g>
}

view Room() {
  <rect class="wall flat" width={room.width} height={room.floor_line}/>
  <path class="wallpaper" stroke-width={room.floor_line} d="M0 {room.floor_line / 2}H{room.width}"/>
  <rect class="white" x="-1" y="-1" width={room.width + 2} height={room.wall.top + 1}/>
  <rect
    class="white"
    x="-1"
    y={room.wall.bottom}
    width={room.width + 2}
    height={room.floor_line - room.wall.bottom}
  />
  <rect
    class="floor flat"
    y={room.floor_line}
    width={room.width}
    height={room.height - room.floor_line}
  />
  <path class="tiles flat" d={floor_tiles}/>
  <rect class="shade" y={room.floor_line} width={room.width} height="3"/>
}

const floor_tiles: Text = dark_tiles()

// Every other tile of a checkered floor, spreading out as it comes nearer.
fn dark_tiles() -> Text {
  depths = [0, 7, 15, 25, room.height - room.floor_line]
  var path = ""
  for row in 0..4 {
    (back, front) = (depths[row], depths[row + 1])
    for column in row % 2 - 12..12 by 2 {
      corners = [(column, back), (column + 1, back), (column + 1, front), (column, front)]
      path.add("M{corners.map(((across, depth)) => tile_corner(across, depth)).join("L")}z")
    }
  }

  path
}

fn tile_corner(column: Int, depth: Int) -> Text {
  "{room.width / 2 + column * (26 * 80 + 26 * depth) / 80} {room.floor_line + depth}"
}

// An inner <svg> clips what's in it, so no drawing can stray onto wall that the rules call bare.
// Its viewBox has a little to spare for the outline.
view Placed(thing: Thing) {
  live width = thing.kind.width
  live height = thing.kind.height

  <svg
    class="thing tone-{thing.tone.name}"
    data-kind={thing.kind.name}
    x={thing.left}
    y={thing.top}
    width={@width}
    height={@height}
    viewBox="-0.4 -0.4 {@width}.8 {@height}.8"
    preserveAspectRatio="none"
  >
    <g transform={if thing.is_flipped { "matrix(-1 0 0 1 {@width} 0)" }}>
      <Drawing kind={thing.kind}/>
    </g>
  </svg>
}

view Drawing(kind: Kind) {
  match kind {
    :table => <furniture.Table/>
    :chair => <furniture.Chair/>
    :stove => <furniture.Stove/>
    :counter => <furniture.Counter/>
    :sink => <furniture.Sink/>
    :fridge => <furniture.Fridge/>
    :window => <hangings.Casement/>
    :curtain => <hangings.Curtain/>
    :rod => <hangings.Rod/>
    :long_shelf | :short_shelf => <hangings.Shelf width={kind.width}/>
    :plate_rack => <hangings.PlateRack/>
    :cupboard => <hangings.Cupboard/>
    :landscape => <hangings.Landscape/>
    :still_life => <hangings.StillLife/>
    :calendar => <hangings.Calendar/>
    :clock => <hangings.WallClock/>
    :pans => <hangings.Pans/>
    :lamp => <hangings.Lamp/>
    :ivy => <hangings.Ivy/>
    :tap => <trinkets.Tap/>
    :kettle => <trinkets.Kettle/>
    :pot => <trinkets.Pot/>
    :toaster => <trinkets.Toaster/>
    :bread => <trinkets.Bread/>
    :teapot => <trinkets.Teapot/>
    :fruit => <trinkets.Fruit/>
    :flowers => <trinkets.Flowers/>
    :mug => <trinkets.Mug/>
    :jar => <trinkets.Jar/>
    :bottle => <trinkets.Bottle/>
    :jug => <trinkets.Jug/>
    :bowls => <trinkets.Bowls/>
    :books => <trinkets.Books/>
    :herb => <trinkets.Herb/>
    :radio => <trinkets.Radio/>
    :cat => <trinkets.Cat/>
  }
}
