// The ways that animals take over rough ground, which the proofs of their habits leave out. Each is
// checked against a plain count of steps.
import random
import ./hill { Hill, hearth }
import ./night { Night }
import ./night_fixtures { Layout }
import ./species
import ./tiles { Radius, Tile, all_tiles }
import ./wildlife { Animal }

// How many steps each tile is from the nearest goal.
fn steps_from(goals: [Tile], ground: Hill) -> Map<Tile, Int> {
  var steps = Map.of(goals, goal => (goal, 0)), edge = copy goals, count = 0
  while not edge.is_empty() {
    count += 1
    var next_edge = List<Tile>()
    for tile in edge.flat_map(tile => tile.neighbors()) {
      if ground.is_open(tile) and not steps.has(tile) {
        steps[tile] = count
        next_edge.push(tile)
      }
    }

    edge = next_edge
  }

  steps
}

// A generated hill, with the herder well away from the fire.
fn rough_site(seed: u32) -> Layout {
  var rng = random.new(seed)
  ground = Hill.generate(edit rng)
  Layout { ground, herder: rng.choice(ground.open_ring(15, 18)) else panic("most ground is open") }
}

fn Layout.open_within(self, radius: Radius, center: Tile) -> List<Tile> {
  all_tiles.filter(
    tile => tile.is_within(radius, center) and tile != center and @ground.is_open(tile)
  )
}

fn Night.first(self) -> Animal { @wildlife.animals[0] }

fn expect_goats_walk_home(site: Layout) {
  steps = steps_from(site.open_within(2, hearth), site.ground)
  for at in site.open_within(6, hearth) {
    var night = Layout { ..site, animals: [Animal { kind: :kid, at }] }.night()
    for _ in 0..max(steps[at], 1) { _ = night.act(:whistle(:call)) }
    expect night.first().status == :home
  }
}

test "a route is as short as any" (seed: u32) {
  site = rough_site(seed)
  steps = steps_from([site.herder], site.ground)
  for from in site.open_within(12, site.herder) {
    next = site.ground.next_toward(from, tile => tile.steps_to(site.herder), _ => 0)
    expect next is some(tile) and from.steps_to(tile) == 1 and steps[tile] == steps[from] - 1
  }
}

test "a called wolf comes from any side, until its next step would be into the light" (seed: u32) {
  site = rough_site(seed)
  steps = steps_from([site.herder], site.ground)
  for at in site.open_within(8, site.herder).filter(tile => not tile.is_within(7, site.herder)) {
    var night = Layout { ..site, animals: [Animal { kind: :wolf, at }] }.night()
    loop {
      from = night.first().at
      _ = night.act(:whistle(:call))
      if night.first().at == from { break }
      expect night.turn <= 2 * steps[at]
    }

    wolf = night.first()
    expect wolf.gaze is some(way)
      and wolf.at.next(way) is some(next)
      and night.light().stick_covers(next)
  }
}

test "a led goat takes a shortest way to the stick, and stops to eat every sixth turn" (seed: u32) {
  site = rough_site(seed)
  steps = steps_from([site.herder], site.ground)
  kind: species.Kind = each(:kid, :nanny, :billy)
  for at in site.open_within(5, site.herder) {
    var night = Layout { ..site, animals: [Animal { kind, at, status: :following }] }.night()
    while night.first().status is :following and not night.first().at.is_within(1, site.herder) {
      (from, is_eating) = (night.first().at, night.turn % 6 == 0)
      _ = night.act(:whistle(:sharp))
      expect steps[night.first().at] == steps[from] - if is_eating { 0 } else { 1 }
    }
  }
}

test "a goat within two tiles of the firelight walks home by itself" (seed: u32) {
  expect_goats_walk_home(rough_site(seed))
}

test "goats walk home on hills that once had a nook whose way out led back into the dark" {
  expect_goats_walk_home(rough_site(each(29, 59, 76, 510947931)))
}
