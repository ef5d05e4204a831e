// What the herder can see.
import ./flames { Light }
import ./hill { Hill }
import ./tiles { Tile }

// Whatever is on a lit tile is seen whole.
pub fn is_lit(tile: Tile, ground: Hill, light: Light) -> Bool {
  light.fire_covers(tile) or (light.stick_covers(tile) and not ground.hides(light.herder, tile))
}
