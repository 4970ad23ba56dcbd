// The ports that the ship calls at.
import hint
import ./stack { Port }

const slot_bits = 12

// A port whose name is short enough to fit in `key`, along with its size.
data Slot { key: u64 = 0, port: Port = 0 }

pub type Route {
  pub readonly names: List<Text>,
  ports: Map<Text, Port>,
  slots: Box<[Slot; 1 << slot_bits]> = Box.of([Slot {}; 1 << slot_bits]),  // A cache of `ports`.
}

pub table RouteError | message: LogLine {
  blank_port         | "--ports has a blank name in it"
  repeated_port      | "--ports names a port twice; give each call a name of its own"
}

// Reads names with commas between them, in the order of the calls.
pub fn Route.parse(text: Str) -> Route {
  var route = Route { names: [], ports: Map() }
  for part in text.split(',') {
    name = part.trim()
    if name.is_empty() { fail RouteError.blank_port }
    if route.ports.has(name) { fail RouteError.repeated_port }
    route.ports[name] = route.names.size
    if short_key(name.bytes.load_le64_padded(), name.size) is some(key) {
      route.slots[slot_of(key)] = Slot { key, port: route.names.size }
    }

    route.names.push(name)
  }

  route
}

pub fn Route.find(self, name: Str) -> Port? { @ports.get(name) }

// Like `find`, for a name among some bytes. At least eight of those follow its start.
pub inline fn Route.find_at(self, bytes: [u8], start: Size, size: Int) -> Port? {
  if short_key(bytes.load_le64(start), size) is some(key) {
    slot = @slots[slot_of(key)]
    if slot.key == key { return slot.port }
  }

  hint.cold_path()
  @find_bytes(bytes[start..start + size])
}

fn Route.find_bytes(self, name: [u8]) -> Port? {
  hint.no_inline()
  @find(try name.utf8())
}

// The shift drops the bytes after the name.
inline fn short_key(word: u64, size: Int) -> u64? {
  if 1 <= size <= 7 { (word <<% (64 - 8 * size)) | u64(size) } else { none }
}

inline fn slot_of(key: u64) -> Size {
  Int(((key ^ (key >> 32)) *% 0x9e37_79b9_7f4a_7c15) >> (64 - slot_bits))
}

test "each name is found as its own port, even on a crowded route" {
  route = Route.parse(List.filled_by(1_000, port => "P{port * port}").join(","))
  for number in 0..3_000 {
    name = "P{number * number}"
    expect route.find_at(",{name},9999999", 1, name.size)
      == if number < 1_000 { number } else { none }
  }
}

test "ports are numbered in the order of their calls" {
  route = Route.parse("SGSIN, AEJEA,NLRTM")
  expect route.names == ["SGSIN", "AEJEA", "NLRTM"]
  expect route.find("AEJEA") == 1
  expect route.find("USNYC") is none
}

expect Route.parse(each("", "A,,B", "A, ")) fails :blank_port
expect Route.parse("A,B, A") fails :repeated_port
