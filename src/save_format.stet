// A season as the bytes of its file: a signature, a checksum, and all that the game knows.
import bytes
import crc
import ./app { App }

pub const signature = "Eyes Past the Firelight season\n"

pub type Flaw = not_a_season | damaged

pub fn encode(state: App) -> List<u8> {
  body = bytes.encode(state)
  concat([signature, crc.crc32(0, body).be_bytes(), body])
}

pub fn decode(saved: [u8]) -> App {
  rest = saved.strip_prefix(signature) else fail Flaw.not_a_season
  checksum = rest.be32(0) else fail Flaw.damaged
  body = rest[4..]
  if crc.crc32(0, body) != checksum { fail Flaw.damaged }
  state = bytes.try_decode<App>(body) else fail Flaw.damaged
  if state.season is none { fail Flaw.not_a_season }
  state
}
