// Makes up a kitchen. Its wall has four bays in a random order, with strips of bare wall between
// them, and each bay is furnished from the floor up.
import random { Rng }
import ./room
import ./things { Kind, Thing, Tone }

table Bay | width: Int {
  dining  | 146
  washing | 128
  cooking | 116
  cooling | 62
}

const least_gap = 14

// Nothing hangs lower than this, which leaves a band of bare wall above the worktops.
const lowest_hanging = 168

const crockery: List<Kind> = [
  :jar, :jar, :bottle, :jug, :bowls, :books, :herb, :mug, :teapot, :radio,
]

const tableware: List<Kind> = [:fruit, :flowers, :teapot, :mug, :bread, :bottle, :jug]
const kitchenware: List<Kind> = [:toaster, :bread, :jar, :herb, :bowls, :radio]
const wall_art: List<Kind> = [:landscape, :still_life, :calendar]

// The things are listed from back to front.
pub fn furnish(edit rng: Rng) -> List<Thing> {
  var fitter = Fitter { rng: random.new(rng.next()) }
  var bays = Bay.all.map(bay => bay)
  rng.shuffle(edit bays)

  var left = 0
  for i, gap in gaps(edit rng, bays.size + 1)[..bays.size] {
    left += gap
    match bays[i] {
      :dining => fitter.fit_dining(left)
      :washing => fitter.fit_washing(left)
      :cooking => fitter.fit_cooking(left)
      :cooling => fitter.fit_cooling(left)
    }

    left += bays[i].width
  }

  fitter.things
}

// Shares out the wall that the bays leave free.
fn gaps(edit rng: Rng, count: Size) -> List<Int> {
  var widths = List.filled(count, least_gap)
  spare = room.width - Bay.all.sum(bay => bay.width) - widths.sum()
  for _ in 0..spare { widths[rng.below(count)] += 1 }
  widths
}

type Fitter { rng: Rng, things: List<Thing> = [] }

fn Fitter.fit_dining(edit self, left: Int) {
  middle = left + Bay.dining.width / 2
  tone = @any_tone()
  chair_top = room.floor_line - Kind.chair.height
  @things.push(Thing { kind: :chair, left, top: chair_top, tone })
  @things.push(Thing {
    kind: :chair,
    left: left + Bay.dining.width - Kind.chair.width,
    top: chair_top,
    tone,
    is_flipped: true,
  })

  top = @stand(:table, middle, room.floor_line)
  @arrange(tableware, middle, Bay.dining.width - 2 * Kind.chair.width, top)

  bottom = @lowest_place()
  match @rng.below(3) {
    0 => {
      shelf_top = @shelve(:long_shelf, middle + @rng.between(-16, 16), bottom)
      _ = @shelve(:long_shelf, middle + @rng.between(-16, 16), shelf_top - 6)
    }
    1 => {
      rack_middle = middle + @rng.between(-24, 24)
      rack_top = @stand(:plate_rack, rack_middle, bottom)
      @arrange(crockery, rack_middle, Kind.plate_rack.width - 8, rack_top)
    }
    else => {
      side = @any_side()
      _ = @shelve(:short_shelf, middle + side * 32, bottom)
      _ = @stand(@any_of(wall_art), middle - side * 36, bottom - @rng.between(4, 30))
    }
  }

  _ = @stand(:lamp, middle, Kind.lamp.height)
}

fn Fitter.fit_washing(edit self, left: Int) {
  middle = left + Bay.washing.width / 2
  top = @stand(:sink, middle, room.floor_line)
  _ = @stand(:tap, middle, top)
  @arrange(crockery, middle - 36, 30, top)
  @arrange(kitchenware, middle + 36, 30, top)

  hem = lowest_hanging - @rng.below(32)
  _ = @stand(:window, middle, hem - 6)
  curtain = Thing {
    kind: :curtain,
    left: left + 6,
    top: hem - Kind.curtain.height,
    tone: @any_tone(),
  }

  _ = @stand(:rod, middle, curtain.top + 2)
  @things.push(curtain)
  @things.push(Thing {
    ..curtain,
    left: left + Bay.washing.width - 6 - Kind.curtain.width,
    is_flipped: true,
  })
}

fn Fitter.fit_cooking(edit self, left: Int) {
  right = left + Bay.cooking.width
  (stove, counter) = if @rng.chance(0.5) {
    (left + 30, right - 28)
  } else {
    (right - 30, left + 28)
  }

  @arrange([:kettle, :pot], stove, 56, @stand(:stove, stove, room.floor_line))
  @arrange(kitchenware, counter, 50, @stand(:counter, counter, room.floor_line))

  pans_top = @stand(:pans, stove, @lowest_place())
  if @rng.chance(0.5) {
    _ = @stand(:cupboard, counter + (counter - stove).clamp(-1, 1), @lowest_place() - 8)
    _ = @shelve(:short_shelf, stove, pans_top - @rng.between(10, 30))
  } else {
    art_top = @stand(@any_of(wall_art), counter, @lowest_place())
    _ = @shelve(:long_shelf, (left + right) / 2, min(art_top, pans_top) - @rng.between(8, 24))
  }
}

fn Fitter.fit_cooling(edit self, left: Int) {
  middle = left + Bay.cooling.width / 2
  top = @stand(:fridge, middle, room.floor_line)
  @arrange([:cat, :radio, :herb, :bottle], middle, 46, top)

  if @rng.chance(0.4) {
    _ = @stand(:ivy, middle + @rng.between(-12, 12), Kind.ivy.height)
  } else {
    _ = @stand(:clock, middle + @rng.between(-8, 8), @rng.between(80, 108))
  }
}

// Puts a thing where its base is at `bottom`, and returns where its top is.
fn Fitter.stand(edit self, kind: Kind, middle: Int, bottom: Int) -> Int {
  top = bottom - kind.height
  tone = @any_tone()

  // A clock or a calendar would give itself away in a mirror.
  is_flipped = kind is not :clock | :calendar and @rng.chance(0.5)
  @things.push(Thing { kind, left: middle - kind.width / 2, top, tone, is_flipped })
  top
}

// Puts up a shelf and fills it. Returns a height that's above all that stands on it.
fn Fitter.shelve(edit self, kind: Kind, middle: Int, bottom: Int) -> Int {
  top = @stand(kind, middle, bottom)
  @arrange(crockery, middle, kind.width - 6, top)
  top - (crockery.map(it => it.height).max() else 0)
}

// Stands a row of things on a surface, as many as fit, evenly spaced.
fn Fitter.arrange(edit self, choices: [Kind], middle: Int, width: Int, surface: Int) {
  var row = List<Kind>(), free = width
  for kind in @rng.sample(choices, choices.size) {
    if kind.width + 2 * row.size > free { continue }
    if not kind.may_repeat() and @things.any(thing => thing.kind == kind) { continue }
    row.push(kind)
    free -= kind.width
  }

  gap = free / (row.size + 1)
  var left = middle - width / 2 + gap
  for kind in row {
    _ = @stand(kind, left + kind.width / 2, surface)
    left += kind.width + gap
  }
}

fn Fitter.lowest_place(edit self) -> Int { lowest_hanging - @rng.below(10) }

fn Fitter.any_side(edit self) -> Int {
  if @rng.chance(0.5) { -1 } else { 1 }
}

fn Fitter.any_tone(edit self) -> Tone { Tone.all[@rng.below(Tone.all.size)] }
fn Fitter.any_of(edit self, kinds: [Kind]) -> Kind { kinds[@rng.below(kinds.size)] }
