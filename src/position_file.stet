// The layout of the position's file. A backlog can make that a gigabyte long, so it begins with a
// summary that the board can read by itself:
//
//     mark, size, summary, the summary's checksum, position, the whole file's checksum
//
// An older merger wrote only the last two.
import bytes
import crc
import io
import ./position { Damage, Position }
import ./summary { Summary }

// No encoded position begins like this.
const mark = "GRIO"

// The mark, and the size of the summary with its checksum.
const header_size = 8

pub fn encode(position: Position) -> List<u8> {
  sealed = seal(bytes.encode(Summary.of(position.merge)))
  var saved = copy mark.bytes
  saved.put_be32(u32(sealed.size))
  saved.extend(sealed)
  bytes.encode_to(position, edit saved)
  seal(saved)
}

pub fn decode(saved: [u8]) -> Position {
  body = unseal(saved)
  encoded = body.slice(summary_end(body) else 0, body.size) else fail Damage.bad_position
  bytes.try_decode<Position>(encoded) else fail Damage.bad_position
}

pub proof fn reads_back(position: Position) {
  claim if encode(position) returns saved { decode(saved) == position }
}

// This needs no lock, since a merger replaces the file, and never changes one that's open.
pub fn load_summary(path: Path) -> Summary? {
  file = io.open(path) catch io.Error { reason: :missing, .. } { return none }
  header = file.read_exact(0, header_size) else fail Damage.bad_position
  end = summary_end(header) else return Summary.of(decode(file.read_all()).merge)
  sealed = file.read_exact(header_size, end - header_size) else fail Damage.bad_position
  bytes.try_decode<Summary>(unseal(sealed)) else fail Damage.bad_position
}

// A position never forgets a gauge, so it has each one that a minute has ever listed.
pub fn has_gauge(path: Path, gauge: Str) -> Bool {
  summary = load_summary(path) else return false
  summary.gauges.any(standing => standing.name == gauge)
}

// This is all that says so, once a retired gauge's file has been moved away.
pub fn has_retired(path: Path, gauge: Str) -> Bool {
  summary = load_summary(path) else return false
  summary.gauges.any(standing => standing.name == gauge and standing.is_retired)
}

fn summary_end(saved: [u8]) -> Int? {
  if saved.starts_with(mark) { header_size + Int(try saved.be32(mark.size)) } else { none }
}

fn seal(take body: List<u8>) -> List<u8> {
  body.put_be32(crc.crc32(0, body))
  body
}

fn unseal(sealed: [u8]) -> [u8] {
  checksum = sealed.be32(sealed.size - 4) else fail Damage.bad_position
  body = sealed[..sealed.size - 4]
  if crc.crc32(0, body) != checksum { fail Damage.bad_position }
  body
}
