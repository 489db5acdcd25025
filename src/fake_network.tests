// An access network for tests. It fails the test if it's ever asked to break a rule.
import sim
import ./olt { Olt, Place, Verdict }
import ./slots { Onu, OnuId, Port }

pub data Registration { serial: Text, place: Place }

// The ports are a, b, c and any in `capacities`, and each has the identifiers 1 to `last_id`. It
// takes a serial number in either case, and lists it in capitals.
pub shared data Network {
  capacity: Size = 3,
  capacities: Map<Text, Size> = Map(),  // These ports have a capacity of their own.
  last_id: OnuId = 4,
  registrations: List<Registration> = [],
  dark_ports: List<Text> = [],         // Activations fail on these.
  unpatched: List<(Text, Text)> = [],  // They fail for just this terminal on this port.
  unknown_profiles: List<Text> = [],   // They fail with these profiles, on any port.
}

// Each terminal is written as its serial, its port and its identifier, as in "X a 1".
pub fn network_of(terminals: [Str]) -> Network {
  var network = Network {}
  for terminal in terminals { network.add(terminal) }
  network
}

pub fn Network.add(edit self, terminal: Str) {
  [serial, port, id] = terminal.words().list() else panic("a terminal has three words")
  place = Place { port, id: u16(id.to_int() else panic("an id is a number")), profile: "basic" }
  @registrations.push(Registration { serial, place })
}

pub fn Network.set_profile(edit self, serial: Str, profile: Str) {
  for edit each in @registrations {
    if each.serial == serial { each.place.profile = profile }
  }
}

pub fn Network.set_id(edit self, serial: Str, id: OnuId) {
  for edit each in @registrations {
    if each.serial == serial { each.place.id = id }
  }
}

pub fn Network.summary(self) -> Text {
  @registrations
    .map(each => "{each.serial} {each.place.port} {each.place.id} {each.place.profile}")
    .sorted()
    .join(", ")
}

pub fn Network.places_of(self, serial: Str) -> List<Place> {
  @registrations.filter(each => each.serial == serial.upper_ascii()).map(each => each.place)
}

fn Network.capacity_of(self, port: Str) -> Size { @capacities.get(port) else @capacity }

pub fn Network.port(self, name: Str) -> Port? {
  if name is not "a" | "b" | "c" and not @capacities.has(name) { return none }
  onus = @registrations
    .filter(each => each.place.port == name)
    .map(each => Onu { serial: each.serial, id: each.place.id })
  Port { name, capacity: @capacity_of(name), first_id: 1, last_id: @last_id, onus }
}

pub fn Network.switch_off(edit self, serial: Str, port: Str) -> Verdict {
  if not @places_of(serial).any(place => place.port == port) { return :failed("not registered") }
  @registrations.retain(each => each.serial != serial.upper_ascii() or each.place.port != port)
  :done
}

pub fn Network.switch_on(edit self, serial: Str, place: Place) -> Verdict {
  neighbors = @registrations.filter(each => each.place.port == place.port)
  expect @places_of(serial).is_empty()
  expect 1 <= place.id <= @last_id and neighbors.all(each => each.place.id != place.id)
  expect neighbors.size < @capacity_of(place.port)
  if @unknown_profiles.has(place.profile) { return :failed("no such profile") }
  if @dark_ports.has(place.port) or @unpatched.has((serial.upper_ascii(), place.port)) {
    return :failed("no light")
  }

  @registrations.push(Registration { serial: serial.upper_ascii(), place })
  :done
}

pub Network is Olt {
  fn locate(self, serial: Str) -> Olt.locate {
    if sim.should_fail("locate") { return :failed(:unreadable("status 500")) }
    if sim.should_fail("outage") { return :failed(:unavailable("no reply")) }
    :found(@places_of(serial))
  }

  fn read_port(self, name: Str) -> Olt.read_port {
    if sim.should_fail("read_port") { return :failed(:unavailable("no reply")) }
    :found(@port(name) else return :failed(:unreadable("no such port")))
  }

  fn deactivate(edit self, _operation: Str, serial: Str, place: Place) -> Olt.deactivate {
    :ok(@switch_off(serial, place.port))
  }

  fn activate(edit self, _operation: Str, serial: Str, place: Place) -> Olt.activate {
    :ok(@switch_on(serial, place))
  }

  // This fake remembers no operations.
  fn settle(self, _operation: Str) -> Olt.settle { :ok(:failed("canceled")) }
}
