// What the dark hides mustn't change a single cell of the screen, on any terminal. Each test plays
// the same keys on two hillsides that differ only in something that the player can't know yet.
import colors { ColorSupport }
import ./night_fixtures { Layout, boulders_at, east_of_outpost }
import ./screen_fixtures { screen_after }
import ./species { Kind }
import ./tiles { Tile, all_tiles }
import ./wildlife { Animal }

// These take no turn. They choose pairs, pin every guess, pull pins up and try to feed the fire
// with no wood.
const studying = "1\t2\t3\t4\t1u\t2\t3f\t4uu?"

fn expect_alike(one: Layout, other: Layout, keys: Str) {
  var first = one.begin(), second = other.begin()
  palette = each(ColorSupport.all)
  expect screen_after("", edit first, palette) == screen_after("", edit second, palette)
  for key in keys.chars {
    expect screen_after("{key}", edit first, palette) == screen_after("{key}", edit second, palette)
  }
}

table look_alike(kind: Kind) -> Kind? {
  :kid   => :vixen
  :nanny => :wolf
  :billy => :yearling
  else   => none
}

test "a goat and its look-alike can change places in the dark" (seed: u32) {
  layout = Layout.crowded(seed)
  night = layout.begin().night
  var swapped = copy layout
  for id, goat in layout.animals {
    kind = look_alike(goat.kind) else continue
    other = swapped.animals.find_where(
      animal => animal.kind == kind and layout.animals.has(animal) and not night.is_lit(animal.at)
    ) else continue
    if night.is_lit(goat.at) { continue }
    (swapped.animals[id].kind, swapped.animals[other].kind) = (kind, goat.kind)
  }

  expect swapped.animals != layout.animals
  expect_alike(layout, swapped, studying)
}

test "pins on look-alikes give nothing away as the turns pass, until the herder goes to look" {
  (goat, other, whistle) = each(
    (Kind.kid, Kind.vixen, "x"),
    (Kind.nanny, Kind.wolf, "x"),
    (Kind.billy, Kind.yearling, "c"),
  )
  facing = [east_of_outpost(goat, 8), Animal { kind: other, at: Tile { x: 5, y: 13 } }]
  one = Layout { animals: facing }
  swapped = Layout {
    ..one,
    animals: [Animal { ..facing[0], kind: other }, Animal { ..facing[1], kind: goat }],
  }

  // Both answer this whistle alike. One step nearer, a deer would rightly shy from the flame.
  keys = "{whistle}{each(1..=4)}\t1.d{whistle}d"
  expect_alike(one, swapped, keys)

  var first = one.begin(), second = swapped.begin()
  expect screen_after("{keys}ddd", edit first) != screen_after("{keys}ddd", edit second)
  expect first.pins.settled.size == 1 and second.pins.settled.size == 1
}

test "walking about after a bleat doesn't tell how far off the goat was" {
  // Both goats are walled in, to the south-east and well out of sight.
  layouts = [Tile { x: 20, y: 14 }, Tile { x: 30, y: 35 }].map(at => Layout {
    animals: [Animal { kind: :kid, at }],
    ground: boulders_at(at.neighbors()),
  })

  var first = layouts[0].begin(), second = layouts[1].begin()
  for keys in [" ".repeat(20), "sssss", "ssssss", "ddddd"] {
    screen = screen_after(keys, edit first)
    expect screen == screen_after(keys, edit second)
    expect screen.panel().any(row => screen_fixtures.text_of(row).starts_with("Heard bleat SE"))
  }
}

test "an animal that isn't seen might as well not be there" (seed: u32) {
  layout = Layout.crowded(seed)
  night = layout.begin().night

  // One that stands in the way of another's eyes does make a difference, by the rules.
  kept = layout.animals.filter(animal => {
    night.is_lit(animal.at)
      or night.sightings().any(eyes => eyes.at == animal.at)
      or layout.animals.any(other => animal.at.is_between(layout.herder, other.at))
  })

  unseen = layout.animals.filter(animal => not kept.has(animal))

  // The panel counts the strays, so goats go to the far side of the hill and not off it.
  far_off = all_tiles.filter(
    tile => layout.ground.is_open(tile)
      and not tile.is_within(18, layout.herder)
      and not night.is_lit(tile)
      and not night.wildlife.is_occupied(tile)
  )
  var moved = unseen.filter(animal => animal.kind.species is :goat)
  for number, edit goat in moved { goat.at = far_off[number] }

  expect not unseen.is_empty()
  expect_alike(layout, Layout { ..layout, animals: kept + moved }, studying)
}

test "a branch or a boulder in the dark that hides no eyes might as well not be there" (seed: u32) {
  layout = Layout.crowded(seed)
  night = layout.begin().night
  var bared = Layout { ..layout, branches: layout.branches.filter(tile => night.is_lit(tile)) }
  bared.ground.obstacles.retain((tile, _) => {
    night.light().covers(tile)
      or layout.animals.any(animal => tile.is_between(layout.herder, animal.at))
  })

  expect_alike(layout, bared, studying)
}
