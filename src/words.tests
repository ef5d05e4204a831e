test "the news names only directions that lead toward a sound, and names one if any does" {
  herder = Tile { x: 20, y: 20 }
  for at in tiles.all_tiles {
    taken = Animal { kind: :kid, at, status: :taken }
    for sound in [Event.bleat(at), :howl(at), :scream(at), :goat_changed(taken)] {
      news = event(sound, herder)
      named = tiles.Direction.all.filter(direction => news.contains(direction.name))
      expect named.all(
        direction => herder.next(direction) is some(next)
          and next.steps_to(at) < herder.steps_to(at)
      )
      expect named.is_empty() == (at == herder)
    }
  }
}
