// What a save holds: a line with the game's name and a checksum, and then the game as JSON.
import crc
import json
import ./game { Game, Snapshot }

pub table Flaw | reason: Str {
  not_a_save   | "it isn't a saved game"
  damaged      | "it's damaged"
  forbidden    | "it holds a state that the rules forbid"
}

const label = "slingshot "

pub fn encode(game: Game) -> List<u8> { with_header(json.encode(game.snapshot())) }

pub fn decode(contents: [u8]) -> Game {
  if not contents.starts_with(label) { fail Flaw.not_a_save }
  (header, some(body)) = contents.cut('\n') else fail Flaw.damaged
  if header != header_of(body).bytes { fail Flaw.damaged }

  // The checksum is right, so this is what was written.
  saved = json.decode_saved<Snapshot>(body) catch _ { fail Flaw.forbidden }
  Game.restore(saved) else fail Flaw.forbidden
}

// Nothing calls this. It's here for its claim, which proves that a save that opens gives exactly
// the game that was saved.
pub fn reopens_unchanged(game: Game) -> Bool {
  claim if succeeds { result }

  decode(encode(game)) == game
}

fn with_header(body: [u8]) -> List<u8> { concat([header_of(body), "\n", body]) }

fn header_of(body: [u8]) -> Text { "{label}{Int(crc.crc32(0, body)).hex(8)}" }
