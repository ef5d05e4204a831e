// The state of the interface: the night being played, and what the player remembers of it.
import ./night { Action, Night }
import ./tiles { Tile, all_tiles }
import ./words

pub type Seed = u32

pub type App {
  pub readonly seed: Seed,
  pub readonly night: Night,
  // Ground that has been lit stays on the map.
  pub readonly explored: Set<Tile> = Set(),
  pub readonly news: Text = words.opening,
  pub readonly is_news_fresh: Bool = true,
}

pub fn App.new(seed: Seed) -> App {
  var app = App { seed, night: Night.new(seed) }
  app.look_around()
  app
}

pub fn App.act(edit self, action: Action) {
  events = @night.act(action) catch refusal { return @tell(words.refusal(refusal)) }
  @is_news_fresh = false
  if not events.is_empty() {
    @tell(events.map(event => words.event(event, @night.herder)).join(" "))
  }

  @look_around()
}

fn App.tell(edit self, news: Str) { (@news, @is_news_fresh) = (news, true) }

fn App.look_around(edit self) {
  @explored.extend(all_tiles.filter(tile => @night.is_lit(tile)))
}
