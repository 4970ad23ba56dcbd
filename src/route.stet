// The ports that the ship calls at.
import ./stack { Port }

const slot_bits = 10

// A port whose name is short enough to fit in `key`, along with its size.
data Slot { key: u64 = 0, port: Port = 0 }

pub type Route {
  pub readonly names: List<Text>,
  ports: Map<Text, Port>,
  slots: List<Slot> = List.filled(1 << slot_bits, Slot {}),  // A cache of `ports`.
}

pub table RouteError | message: LogLine {
  blank_port         | "--ports has a blank name in it"
  repeated_port      | "--ports names a port twice; give each call a name of its own"
}

// Reads names with commas between them, in the order of the calls.
pub fn Route.parse(text: Str) -> Route {
  var route = Route { names: [], ports: Map() }
  for part in text.split(',') {
    name = part.trim()
    if name.is_empty() { fail RouteError.blank_port }
    if route.ports.has(name) { fail RouteError.repeated_port }
    route.ports[name] = route.names.size
    if short_key(name.bytes.load_le64_padded(), name.size) is some(key) {
      route.slots[slot_of(key)] = Slot { key, port: route.names.size }
    }

    route.names.push(name)
  }

  route
}

pub fn Route.find(self, name: Str) -> Port? { @ports.get(name) }

// Finds most short names without a call. `word` begins with the name, which has `size` bytes. If
// this returns none, `find` has the answer.
pub inline fn Route.find_short(self, word: u64, size: Int) -> Port? {
  key = try short_key(word, size)
  slot = @slots[slot_of(key)]
  if slot.key == key { slot.port } else { none }
}

// The shift drops the bytes after the name.
inline fn short_key(word: u64, size: Int) -> u64? {
  if 1 <= size <= 7 { (word <<% (64 - 8 * size)) | u64(size) } else { none }
}

inline fn slot_of(key: u64) -> Size {
  Int(((key ^ (key >> 32)) *% 0x9e37_79b9_7f4a_7c15) >> (64 - slot_bits))
}

test "a short name is found as its own port or not at all, even on a crowded route" {
  route = Route.parse(List.filled_by(2_000, port => "P{port}").join(","))
  var found_count = 0
  for number in 0..3_000 {
    name = "P{number}"
    port = route.find_short("{name},9".bytes.load_le64_padded(), name.size) else continue
    expect port == number
    found_count += 1
  }

  expect found_count > 500
}

test "ports are numbered in the order of their calls" {
  route = Route.parse("SGSIN, AEJEA,NLRTM")
  expect route.names == ["SGSIN", "AEJEA", "NLRTM"]
  expect route.find("AEJEA") == 1
  expect route.find("USNYC") is none
}

expect Route.parse(each("", "A,,B", "A, ")) fails :blank_port
expect Route.parse("A,B, A") fails :repeated_port
