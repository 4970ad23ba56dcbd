// The ports that the ship calls at.
import unicode
import ./cells
import ./stack { Port }

const slot_bits = 12

// A port whose name has a key. No name's is 0, so that marks an empty slot.
data Slot { key: u64 = 0, port: Port = 0 }

pub type Route {
  pub readonly names: List<Text>,
  ports: Map<Text, Port>,
  slots: Box<[Slot; 1 << slot_bits]> = Box.of([Slot {}; 1 << slot_bits]),  // A cache of `ports`.
}

pub table RouteError | message: LogLine {
  blank_port         | "--ports has a blank name in it"
  repeated_port      | "--ports names a port twice; give each call a name of its own"
}

// Reads names with commas between them, in the order of the calls.
pub fn Route.parse(text: Str) -> Route {
  var route = Route { names: [], ports: Map() }
  for part in text.split(',') {
    name = unicode.trim(part)
    if name.is_empty() { fail RouteError.blank_port }
    if route.ports.has(name) { fail RouteError.repeated_port }
    route.ports[name] = route.names.size
    key = cells.key(name.bytes.load_le64_padded(), name.size)
    if key != cells.no_key {
      route.slots[slot_of(key)] = Slot { key, port: route.names.size }
    }

    route.names.push(name)
  }

  route
}

pub fn Route.find(self, name: Str) -> Port? { @ports.get(name) }

// Finds most short names without a call. If this returns none, `find` has the answer.
pub inline fn Route.find_by_key(self, key: u64) -> Port? {
  slot = @slots[slot_of(key)]
  if slot.key == key { slot.port } else { none }
}

inline fn slot_of(key: u64) -> Size { Int((key *% 0x9e37_79b9_7f4a_7c15) >> (64 - slot_bits)) }

test "a key finds its own port or none, even on a crowded route" {
  route = Route.parse(List.filled_by(1_000, port => "P{port * port}").join(","))
  var found_count = 0
  for number in 0..3_000 {
    name = "P{number * number}"
    port = route.find_by_key(cells.key(name.bytes.load_le64_padded(), name.size)) else continue
    expect port == number
    found_count += 1
  }

  expect found_count > 800
}

test "ports are numbered in the order of their calls" {
  route = Route.parse("SGSIN, AEJEA,NLRTM")
  expect route.names == ["SGSIN", "AEJEA", "NLRTM"]
  expect route.find("AEJEA") == 1
  expect route.find("USNYC") is none
}

expect Route.parse(each("", "A,,B", "A, ")) fails :blank_port
expect Route.parse("A,B, A") fails :repeated_port
