// These tests run whole lists on small, crowded networks, where the moves compete for places. The
// fake network checks the first three rules of NOTES.md at every activation.
import sim
import sockets { FakeSignals, Signals }
import system { FakeLog, FakeStdout }
import ./fake_api { FakeApi, Operation }
import ./fake_network { Network, Registration }
import ./olt { Olt, Place, Verdict }

type PortName = a | b | c

// A terminal that's `unpatched` gets no light on its new port. For the last three, the API is
// silent about an operation for ten minutes, and won't cancel it, and then it takes effect. One
// with a `late_rollback` is unpatched too.
type Fate = works | unpatched | late_deactivation | late_activation | late_rollback

fn Fate.has_no_light(self) -> Bool { self is :unpatched | :late_rollback }

data Terminal { home: PortName, goes_left: Bool, fate: Fate }
type Terminals = List<Terminal> where it.size <= 7

// ## The API and the log, in memory

shared data World {
  api: FakeApi = FakeApi { network: Network {} },
  late: List<(Text, Text, Text)> = [],  // These are serial numbers, each with an action and a port.
  history: History = History {},
}

shared port Outside = World {
  add_terminals,
  set_network,
  network,
  begin,
  end,
  end_lateness,
  start,
  finish,
  read_log,
}

fn Terminal.target(self) -> Str {
  PortName.all[(Int(@home) + if @goes_left { 2 } else { 1 }) % 3].name
}

fn World.add_terminals(edit self, capacity: Size, terminals: [Terminal]) -> List<(Move, Fate)> {
  @api.network.capacity = capacity
  var list = List<(Move, Fate)>()
  for number, terminal in terminals {
    (serial, home) = ("T{number}", terminal.home.name)
    neighbors = list.count(((move, _)) => move.old_port == home)
    if neighbors == capacity { continue }

    target = terminal.target()
    @api.network.add("{serial} {home} {neighbors + 1}")
    list.push((Move { serial, old_port: home, new_port: target, profile: "gold" }, terminal.fate))
    if terminal.fate.has_no_light() { @api.network.unpatched.push((serial, target)) }
    match terminal.fate {
      :works | :unpatched => {}
      :late_deactivation => @late.push((serial, "deactivate", home))
      :late_activation => @late.push((serial, "activate", target))
      :late_rollback => @late.push((serial, "activate", home))
    }
  }

  list
}

fn World.set_network(edit self, take network: Network) { @api.network = network }

fn World.network(edit self, now: Moment) -> Network {
  @api.catch_up(now)
  copy @api.network
}

fn World.is_late(self, operation: Operation) -> Bool {
  @late.has((operation.serial, operation.action, operation.place.port))
}

// Returns whether the caller will hear how the operation ends.
fn World.begin(edit self, id: Str, operation: Operation) -> Bool {
  is_late = @is_late(operation)
  @api.begin(
    id,
    if is_late { Operation { ..operation, due: operation.due + 10m } } else { operation },
  )
  not is_late
}

fn World.end(edit self, id: Str, now: Moment) -> Verdict {
  @api.catch_up(now)
  if @api.pending.get(id) is some(operation) and @is_late(operation) { return :unknown("no reply") }

  @api.cancel(id)
}

fn World.end_lateness(edit self) { @late.clear() }

fn World.start(edit self, attempt: Attempt) { @history.unfinished[attempt.move.serial] = attempt }

fn World.finish(edit self, move: Move, ending: Ending) {
  if ending is not :stranded { _ = @history.unfinished.swap_remove(move.serial) }
  if ending is :completed { @history.completed[move.serial] = move }
}

fn World.read_log(self) -> History { @history }

fn lag() -> Duration { 700ms * Sim.below(5) }

// The network may have changed by the time that this arrives.
fn slow_look() -> Network {
  network = Outside.network(Clock.now())
  _ = tasks.sleep(lag())
  network
}

fn operate(id: Str, action: Str, serial: Str, place: Place) -> Verdict {
  takes = lag()
  operation = Operation { action, serial: serial.upper_ascii(), place, due: Clock.now() + takes }
  if not Outside.begin(id, operation) { return :unknown("no reply") }

  _ = tasks.sleep(takes + lag())
  Outside.end(id, Clock.now() + 1ms)
}

data Slow {}

Slow is Olt {
  fn locate(self, serial: Str) -> Olt.locate { :found(slow_look().places_of(serial)) }

  fn read_port(self, name: Str) -> Olt.read_port {
    :found(slow_look().port(name) else return :failed(:unreadable("no such port")))
  }

  fn deactivate(self, operation: Str, serial: Str, place: Place) -> Olt.deactivate {
    :ok(operate(operation, "deactivate", serial, place))
  }

  fn activate(self, operation: Str, serial: Str, place: Place) -> Olt.activate {
    :ok(operate(operation, "activate", serial, place))
  }

  fn settle(self, operation: Str) -> Olt.settle {
    _ = tasks.sleep(lag())
    :ok(Outside.end(operation, Clock.now()))
  }
}

Slow is Journal {
  fn start(self, attempt: Attempt) -> Journal.start {
    Outside.start(attempt)
    :saved
  }

  fn finish(self, move: Move, outcome: Outcome) -> Journal.finish {
    Outside.finish(move, outcome.ending)
    :saved
  }
}

with Outside = World {},
  Signals = FakeSignals.new(),
  Stdout, Console = FakeStdout {},
  Log = FakeLog {}

// ## The tests

type Split = Size where 1 <= it <= 3

// Each run's list has each serial number in either case, which must make no difference.
fn migrate(list: [(Move, Fate)]) -> Summary {
  rows = list.map(((move, _)) => {
    if Sim.below(2) == 0 { move } else { Move { ..move, serial: move.serial.lower_ascii() } }
  })

  summary = with Olt, Journal = Slow {} { run(rows, Outside.read_log(), 8, 99, one_way: false) }
  expect summary.endings.size == list.size
  endings = Map.of_pairs(summary.endings.map((serial, ending) => (serial.upper_ascii(), ending)))
  Summary { ..summary, endings }
}

fn expect_placed_as_reported(move: Move, ending: Ending, network: Network) {
  places = network.places_of(move.serial).map(place => "{place.port} {place.profile}")
  match ending {
    :completed => expect places == ["{move.new_port} gold"]
    :rolled_back | :skipped => expect places == ["{move.old_port} basic"]
    :stranded => expect places.size <= 1
  }
}

// With all that a rerun would hold, each terminal could still leave its port and go back there.
fn expect_ways_back(network: Network) {
  for Registration { serial, place } in network.registrations {
    port = network.port(place.port) else panic("the list only names a, b and c")
    vacated = slots.Port { ..port, onus: port.onus.filter(onu => onu.serial != serial) }
    with Slots = Ledger.new() {
      for _, attempt in Outside.read_log().unfinished {
        if attempt.move.serial.upper_ascii() != serial { mover.hold_places(attempt) }
      }

      expect Slots.assign(vacated, serial, place.id, []) == place.id
    }
  }
}

// With nothing left in doubt, a move is only held back by a full port or by having no light.
fn expect_finished(list: [(Move, Fate)], summary: Summary) {
  network = Outside.network(Clock.now() + 1h)
  for (move, fate) in list {
    ending = summary.endings[move.serial]
    expect_placed_as_reported(move, ending, network)
    if ending is :skipped {
      expect network.port(move.new_port)?.onus.size == network.capacity
    } else {
      expect ending == if fate.has_no_light() { :rolled_back } else { :completed }
    }
  }
}

test "a failed move can always go back, and one that's in doubt keeps both ways open" (
  split: Split,
  terminals: Terminals,
  rerun_waits: Bool,
) {
  list = Outside.add_terminals(split, terminals)
  first = migrate(list)
  network = Outside.network(Clock.now())
  for (move, fate) in list {
    ending = first.endings[move.serial]
    expect_placed_as_reported(move, ending, network)
    expect ending is :skipped
      or ending == match fate {
        :works => :completed
        :unpatched => :rolled_back
        :late_deactivation | :late_activation | :late_rollback => :stranded
      }
  }

  expect_ways_back(network)

  // This rerun can't settle anything either, so it mustn't give those places to other moves.
  for serial, ending in migrate(list).endings {
    before = first.endings[serial]

    // After a rollback, another move may have filled the new port.
    expect ending == before or (before is :rolled_back and ending is :skipped)
  }

  if rerun_waits { _ = tasks.sleep(1h) }
  Outside.end_lateness()
  expect_finished(list, migrate(list))
}

test "wherever a run crashes, the next one finishes the list" (split: Split, terminals: Terminals) {
  list = Outside.add_terminals(split, terminals)
  Outside.end_lateness()
  expect_finished(list, simulate(only: [:crash], () => sim.with_crashes(() => migrate(list))))
}

// ## Ports that were in a bad state before the run

type SmallId = u16 where it <= 4

// Its port may be overfull, or one that the API won't describe. Its identifier may be out of range,
// or a neighbor's too.
data Resident { terminal: Terminal, id: SmallId, is_on_unknown_port: Bool }
type Residents = List<Resident> where it.size <= 7

fn fits_where_it_is(serial: Str, network: Network) -> Bool {
  place = network.places_of(serial)[0]
  port = network.port(place.port) else return false
  port.onus.size <= port.capacity
    and port.first_id <= place.id <= port.last_id
    and port.onus.count(onu => onu.id == place.id) == 1
}

fn has_room(port: slots.Port) -> Bool {
  port.onus.size < port.capacity
    and any id in port.first_id..=port.last_id { port.onus.all(onu => onu.id != id) }
}

test "whatever state the ports are in, a failed move strands nobody, and a safe one is tried" (
  split: Split,
  last_id: Split,
  residents: Residents,
) {
  var before = Network { capacity: split, last_id: u16(last_id) }, list = List<(Move, Fate)>()
  for number, Resident { terminal, id, is_on_unknown_port } in residents {
    (serial, home) = ("T{number}", if is_on_unknown_port { "d" } else { terminal.home.name })
    before.add("{serial} {home} {id}")
    if terminal.fate.has_no_light() { before.unpatched.push((serial, terminal.target())) }
    move = Move { serial, old_port: home, new_port: terminal.target(), profile: "gold" }
    list.push((move, terminal.fate))
  }

  Outside.set_network(copy before)
  summary = migrate(list)
  after = Outside.network(Clock.now())
  for (move, _) in list {
    ending = summary.endings[move.serial]
    expect ending != :stranded
    expect_placed_as_reported(move, ending, after)
    if ending is :skipped and fits_where_it_is(move.serial, before) {
      expect after.port(move.new_port) is some(port) and not has_room(port)
    }
  }
}
