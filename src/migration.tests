// These tests run whole lists on small, crowded networks, where the moves compete for places. The
// fake network checks the first three rules of NOTES.md at every activation.
import sim
import sockets { FakeSignals, Signals }
import system { FakeLog, FakeStdout }
import ./fake_api { FakeApi, Operation }
import ./fake_network { Network, Registration }
import ./journal { Attempt }
import ./olt { Olt, Place, Verdict }

type PortName = a | b | c

// A terminal that's `unpatched` gets no light on its new port. For the last three, the API is
// silent about an operation for ten minutes, and won't cancel it, and then it takes effect. One
// with a `late_rollback` is unpatched too.
type Fate = works | unpatched | late_deactivation | late_activation | late_rollback

fn Fate.has_no_light(self) -> Bool { self is :unpatched | :late_rollback }

data Terminal { home: PortName, goes_left: Bool, fate: Fate }
type Terminals = List<Terminal> where it.size <= 7

// ## The API and the log, in memory

shared data World {
  api: FakeApi = FakeApi { network: Network {} },
  late: List<(Text, Text, Text)> = [],  // These are serial numbers, each with an action and a port.
  history: History = History {},
  operations: List<Operation> = [],
  runs: Int = 0,
  reads: Int = 0,
  slowness: Duration = 0s,  // Each operation takes this much longer.
  peak: Int = 0,
}

shared port Outside = World {
  add_terminals,
  set_network,
  network,
  begin,
  end,
  end_lateness,
  start,
  finish,
  read_log,
  take_operations,
  count_run,
  count_read,
  take_reads,
  start_afresh,
  extra_time,
  most_at_once,
}

fn Terminal.target(self) -> Str {
  PortName.all[(Int(@home) + if @goes_left { 2 } else { 1 }) % 3].name
}

fn World.add_terminals(edit self, capacity: Size, terminals: [Terminal]) -> List<(Move, Fate)> {
  @api.network.capacity = capacity
  var list = List<(Move, Fate)>()
  for number, terminal in terminals {
    (serial, home) = ("T{number}", terminal.home.name)
    neighbors = list.count(((move, _)) => move.old_port == home)
    if neighbors == capacity { continue }

    target = terminal.target()
    @api.network.add("{serial} {home} {neighbors + 1}")
    list.push((Move { serial, old_port: home, new_port: target, profile: "gold" }, terminal.fate))
    if terminal.fate.has_no_light() { @api.network.unpatched.push((serial, target)) }
    match terminal.fate {
      :works | :unpatched => {}
      :late_deactivation => @late.push((serial, "deactivate", home))
      :late_activation => @late.push((serial, "activate", target))
      :late_rollback => @late.push((serial, "activate", home))
    }
  }

  list
}

fn World.set_network(edit self, take network: Network) { @api.network = network }

fn World.network(edit self, now: Moment) -> Network {
  @api.catch_up(now)
  copy @api.network
}

fn World.is_late(self, operation: Operation) -> Bool {
  @late.has((operation.serial, operation.action, operation.place.port))
}

// Returns whether the caller will hear how the operation ends.
fn World.begin(edit self, id: Str, operation: Operation) -> Bool {
  @operations.push(operation)
  is_late = @is_late(operation)
  @api.begin(
    id,
    if is_late { Operation { ..operation, due: operation.due + 10m } } else { operation },
  )
  @peak = max(@peak, @api.pending.size)
  not is_late
}

fn World.end(edit self, id: Str, now: Moment) -> Verdict {
  @api.catch_up(now)
  if @api.pending.get(id) is some(operation) and @is_late(operation) { return :unknown("no reply") }

  @api.cancel(id)
}

fn World.end_lateness(edit self) { @late.clear() }

fn World.start(edit self, attempt: Attempt) { @history.note_start(attempt) }

fn World.finish(edit self, move: Move, outcome: Outcome) { @history.note_end(move, outcome) }

fn World.read_log(self) -> History { @history }

fn World.take_operations(edit self) -> List<Operation> { replace(edit @operations, []) }

fn World.count_run(edit self) -> Int {
  @runs += 1
  @runs
}

fn World.count_read(edit self) { @reads += 1 }

fn World.take_reads(edit self) -> Int { replace(edit @reads, 0) }

fn World.start_afresh(edit self, take network: Network, slowness: Duration) {
  self = World { api: FakeApi { network }, slowness }
}

fn World.extra_time(self) -> Duration { @slowness }

fn World.most_at_once(self) -> Int { @peak }

fn lag() -> Duration { 700ms * Sim.below(5) }

// The network may have changed by the time that this arrives.
fn slow_look() -> Network {
  Outside.count_read()
  network = Outside.network(Clock.now())
  _ = tasks.sleep(lag())
  network
}

fn operate(id: Str, action: Str, serial: Str, place: Place) -> Verdict {
  takes = lag() + Outside.extra_time()
  operation = Operation { action, serial: serial.upper_ascii(), place, due: Clock.now() + takes }
  if not Outside.begin(id, operation) { return :unknown("no reply") }

  _ = tasks.sleep(takes + lag())
  Outside.end(id, Clock.now() + 1ms)
}

data Slow {}

Slow is Olt {
  fn locate(self, serial: Str) -> Olt.locate { :found(slow_look().places_of(serial)) }

  fn read_port(self, name: Str) -> Olt.read_port {
    :found(slow_look().port(name) else return :failed(:unreadable("no such port")))
  }

  fn deactivate(self, operation: Str, serial: Str, place: Place) -> Olt.deactivate {
    :ok(operate(operation, "deactivate", serial, place))
  }

  fn activate(self, operation: Str, serial: Str, place: Place) -> Olt.activate {
    :ok(operate(operation, "activate", serial, place))
  }

  fn settle(self, operation: Str) -> Olt.settle {
    _ = tasks.sleep(lag())
    :ok(Outside.end(operation, Clock.now()))
  }
}

Slow is Journal {
  fn start(self, attempt: Attempt) -> Journal.start {
    Outside.start(attempt)
    :saved
  }

  fn finish(self, move: Move, outcome: Outcome) -> Journal.finish {
    Outside.finish(move, outcome)
    :saved
  }
}

with Outside = World {},
  Signals = FakeSignals.new(),
  Stdout, Console = FakeStdout {},
  Log = FakeLog {}

// ## The tests

type Split = Size where 1 <= it <= 3

// Each run's list has each serial number in either case, which must make no difference.
fn migrate(
  list: [(Move, Fate)],
  undo: Bool = false,
  parallel: Count = 8,
  keep_ids: Bool = false,
) -> Summary {
  rows = list.map(((move, _)) => {
    if Sim.below(2) == 0 { move } else { Move { ..move, serial: move.serial.lower_ascii() } }
  })

  summary = with Olt, Journal = Slow {} {
    run(rows, Outside.read_log(), Policy { undo, keep_ids }, parallel, max_stranded: 99)
  }

  expect summary.endings.size == list.size
  endings = Map.of_pairs(summary.endings.map((serial, ending) => (serial.upper_ascii(), ending)))
  Summary { ..summary, endings }
}

fn expect_placed_as_reported(move: Move, ending: Ending, network: Network) {
  places = network.places_of(move.serial).map(place => "{place.port} {place.profile}")
  match ending {
    :completed => expect places == ["{move.new_port} gold"]
    :rolled_back | :skipped => expect places == ["{move.old_port} basic"]
    :stranded => expect places.size <= 1
  }
}

// With all that a rerun would hold, each terminal could still leave its port and go back there.
fn expect_ways_back(network: Network) {
  for Registration { serial, place } in network.registrations {
    port = network.port(place.port) else panic("the list only names a, b and c")
    vacated = slots.Port { ..port, onus: port.onus.filter(onu => onu.serial != serial) }
    with Slots = Ledger.new() {
      for _, Begun { attempt, .. } in Outside.read_log().unfinished {
        if attempt.move.serial.upper_ascii() != serial { resumer.hold_places(attempt) }
      }

      expect Slots.assign(vacated, serial, place.id, [], or_none: false) == place.id
    }
  }
}

// With nothing left in doubt, a move is only held back by a full port or by having no light.
fn expect_finished(list: [(Move, Fate)], summary: Summary) {
  network = Outside.network(Clock.now() + 1h)
  for (move, fate) in list {
    ending = summary.endings[move.serial]
    expect_placed_as_reported(move, ending, network)
    if ending is :skipped {
      expect network.port(move.new_port)?.onus.size == network.capacity
    } else {
      expect ending == if fate.has_no_light() { :rolled_back } else { :completed }
    }
  }
}

test "a failed move can always go back, and one that's in doubt keeps both ways open" (
  split: Split,
  terminals: Terminals,
  rerun_waits: Bool,
) {
  list = Outside.add_terminals(split, terminals)
  first = migrate(list)
  network = Outside.network(Clock.now())
  for (move, fate) in list {
    ending = first.endings[move.serial]
    expect_placed_as_reported(move, ending, network)
    expect ending is :skipped
      or ending == match fate {
        :works => :completed
        :unpatched => :rolled_back
        :late_deactivation | :late_activation | :late_rollback => :stranded
      }
  }

  expect_ways_back(network)

  // This rerun can't settle anything either, so it mustn't give those places to other moves.
  for serial, ending in migrate(list).endings {
    before = first.endings[serial]

    // After a rollback, another move may have filled the new port.
    expect ending == before or (before is :rolled_back and ending is :skipped)
  }

  if rerun_waits { _ = tasks.sleep(1h) }
  Outside.end_lateness()
  expect_finished(list, migrate(list))
}

test "wherever a run crashes, the next one finishes the list" (split: Split, terminals: Terminals) {
  list = Outside.add_terminals(split, terminals)
  Outside.end_lateness()
  expect_finished(list, simulate(only: [:crash], () => sim.with_crashes(() => migrate(list))))
}

// ## Ports that were in a bad state before the run

type SmallId = u16 where it <= 4

// Its port may be overfull, or one that the API won't describe. Its identifier may be out of range,
// or a neighbor's too.
data Resident { terminal: Terminal, id: SmallId, is_on_unknown_port: Bool }
type Residents = List<Resident> where it.size <= 7

fn fits_where_it_is(serial: Str, network: Network) -> Bool {
  place = network.places_of(serial)[0]
  port = network.port(place.port) else return false
  port.onus.size <= port.capacity
    and port.first_id <= place.id <= port.last_id
    and port.onus.count(onu => onu.id == place.id) == 1
}

fn has_room(port: slots.Port) -> Bool {
  port.onus.size < port.capacity
    and any id in port.first_id..=port.last_id { port.onus.all(onu => onu.id != id) }
}

test "whatever state the ports are in, a failed move strands nobody, and a safe one is tried" (
  split: Split,
  last_id: Split,
  residents: Residents,
) {
  var before = Network { capacity: split, last_id: u16(last_id) }, list = List<(Move, Fate)>()
  for number, Resident { terminal, id, is_on_unknown_port } in residents {
    (serial, home) = ("T{number}", if is_on_unknown_port { "d" } else { terminal.home.name })
    before.add("{serial} {home} {id}")
    if terminal.fate.has_no_light() { before.unpatched.push((serial, terminal.target())) }
    move = Move { serial, old_port: home, new_port: terminal.target(), profile: "gold" }
    list.push((move, terminal.fate))
  }

  Outside.set_network(copy before)
  summary = migrate(list)
  after = Outside.network(Clock.now())
  for (move, _) in list {
    ending = summary.endings[move.serial]
    expect ending != :stranded
    expect_placed_as_reported(move, ending, after)
    if ending is :skipped and fits_where_it_is(move.serial, before) {
      expect after.port(move.new_port) is some(port) and not has_room(port)
    }
  }
}

// ## Undoing

type Parallel = Count where it <= 8

// Fills a and b, and leaves c empty, so that the last free places matter. The terminals have
// profiles of their own. With `high_ids`, no move is given an identifier that another had.
fn crowded_list(split: Split, targets: [Bool], high_ids: Bool) -> List<(Move, Fate)> {
  var network = Network { capacity: split + 1, last_id: 9 }, list = List<(Move, Fate)>()
  for number in 0..2 * (split + 1) {
    (serial, home, other) = if number % 2 == 0 {
      ("T{number}", "a", "b")
    } else {
      ("T{number}", "b", "a")
    }

    network.add("{serial} {home} {number / 2 + if high_ids { 6 } else { 1 }}")
    network.set_profile(serial, "plan {number}")
    is_leaving = number == 0 or targets.get(number) == true
    move = Move {
      serial,
      old_port: home,
      new_port: if is_leaving { "c" } else { other },
      profile: "gold",
    }

    list.push((move, :works))
  }

  Outside.set_network(network)
  list
}

fn expect_restored(summary: Summary, before: Text) {
  expect summary.endings.all((_, ending) => ending is :completed)
  expect Outside.network(Clock.now() + 1h).summary() == before
}

test "undoing a whole list leaves the network as it was, however many go at once" (
  split: Split,
  targets: List<Bool>,
  high_ids: Bool,
  parallels: List<Parallel>,
) {
  list = crowded_list(split, targets, high_ids)
  before = Outside.network(Clock.now()).summary()
  for round in 0..2 {
    _ = migrate(list, parallel: parallels.get(2 * round) else 8)
    expect_restored(
      migrate(list, undo: true, parallel: parallels.get(2 * round + 1) else 8),
      before,
    )
  }
}

test "undoing a whole list restores the network, even if the migration or the undo crashed" (
  split: Split,
  targets: List<Bool>,
  high_ids: Bool,
) {
  list = crowded_list(split, targets, high_ids)
  before = Outside.network(Clock.now()).summary()
  summary = simulate(only: [:crash], () => sim.with_crashes(() => {
    if Outside.count_run() == 1 { _ = migrate(list) }
    migrate(list, undo: true)
  }))

  expect_restored(summary, before)
}

test "undoing a whole list restores the network, even if some moves were undone and redone" (
  split: Split,
  targets: List<Bool>,
  redone: List<Bool>,
  parallel: Parallel,
) {
  list = crowded_list(split, targets, high_ids: true)
  before = Outside.network(Clock.now()).summary()
  _ = migrate(list)
  var part = List<(Move, Fate)>()
  for number, row in list {
    if redone.get(number) == true { part.push(row) }
  }

  _ = migrate(part, undo: true)
  _ = migrate(part)
  expect_restored(migrate(list, undo: true, parallel: parallel), before)
}

// Each is a run with one row, for one terminal. `undo_any` needn't name a move that was made.
type Errand = go(left: Bool) | undo_latest | undo_any(from: PortName, left: Bool)
type Errands = List<Errand> where it.size <= 12

fn row_from(port: Str, goes_left: Bool, profile: Str) -> Move {
  home = PortName.from_name(port) else panic("the terminal is on a, b or c")
  new_port = Terminal { home, goes_left, fate: :works }.target()
  Move { serial: "T", old_port: port, new_port, profile }
}

fn place_of_t() -> Place { Outside.network(Clock.now()).places_of("T")[0] }

// `made` has the moves that haven't been undone, each with the place that the terminal left.
fn expect_true_undo(row: Move, edit made: List<(Move, Place)>) {
  before = place_of_t()
  ending = migrate([(row, :works)], undo: true).endings["T"]
  is_latest = made.last() is some((move, _))
    and (move.old_port, move.new_port) == (row.old_port, row.new_port)
  if is_latest {
    expect ending == :completed and place_of_t() == made.pop()?.1
  } else {
    expect place_of_t() == before
    expect ending is :skipped or (ending is :completed and before.port == row.old_port)
  }
}

test "wherever a terminal has been, each undo takes it one move back, or doesn't say so" (
  errands: Errands,
) {
  Outside.set_network(fake_network.network_of(["T a 4"]))
  var made = List<(Move, Place)>()
  for number, errand in errands {
    match errand {
      :go(left) => {
        place = place_of_t()
        row = row_from(place.port, left, "plan {number}")
        expect migrate([(row, :works)]).endings["T"] == :completed
        made.push((row, place))
      }
      :undo_latest => if made.last() is some((row, _)) { expect_true_undo(row, edit made) }
      :undo_any(from, left) => expect_true_undo(row_from(from.name, left, "gold"), edit made)
    }
  }

  while made.last() is some((row, _)) { expect_true_undo(row, edit made) }
}

// What another client does to a terminal between the migration and its undo.
type Meddling = leaves_it | changes_profile | moves_it_on | darkens_old_port

test "whatever failed or was changed, an undo only takes back what the migration did" (
  split: Split,
  terminals: Terminals,
  meddlings: List<Meddling>,
) {
  list = Outside.add_terminals(split, terminals)
  _ = migrate(list)
  Outside.end_lateness()
  _ = tasks.sleep(1h)
  var network = Outside.network(Clock.now()), moved = List<Text>()
  for number, (move, _) in list {
    [place] = network.places_of(move.serial) else continue
    is_moved = place.port == move.new_port
    match meddlings.get(number) else :leaves_it {
      :leaves_it => if is_moved { moved.push(move.serial) }
      :changes_profile => network.set_profile(move.serial, "silver")
      :moves_it_on => if not is_moved {
        _ = network.switch_off(move.serial, place.port)
        network.add("{move.serial} {move.new_port} {10 + number}")
        network.set_profile(move.serial, "gold")
      } else {
        moved.push(move.serial)
      }
      :darkens_old_port => {
        network.unpatched.push((move.serial, move.old_port))
        if is_moved { moved.push(move.serial) }
      }
    }
  }

  Outside.set_network(network)
  _ = Outside.take_operations()
  summary = migrate(list, undo: true)
  operations = Outside.take_operations()
  after = Outside.network(Clock.now())
  for (move, _) in list {
    steps = operations
      .filter(operation => operation.serial == move.serial)
      .map(operation => (operation.action, operation.place.port == move.new_port))
    expect moved.has(move.serial) or steps.all(step => step == ("activate", false))
    if steps.has(("activate", true)) {
      expect steps.first() == ("deactivate", true) and summary.endings[move.serial] == :rolled_back
    }

    ports = after.places_of(move.serial).map(place => place.port)
    expect (summary.endings[move.serial] is :stranded) == ports.is_empty()
    if summary.endings[move.serial] is :completed { expect ports == [move.old_port] }
  }
}

// ## Keeping identifiers

// Adds three ports whose names begin with `part`, and returns the moves among them. The terminals'
// identifiers differ within a port, and often clash between ports. Each operation works at once, or
// finds no light.
fn add_part(
  edit network: Network,
  part: Str,
  split: Split,
  residents: [Resident],
) -> List<(Move, Fate)> {
  for name in PortName.all { network.capacities["{part}{name.name}"] = split }
  var list = List<(Move, Fate)>()
  for number, Resident { terminal, id, .. } in residents {
    (home, target) = ("{part}{terminal.home.name}", "{part}{terminal.target()}")
    port = network.port(home) else panic("it has just been added")
    if port.onus.size == split or port.onus.any(onu => onu.id == id + 1) { continue }

    serial = "{part}T{number}"
    network.add("{serial} {home} {id + 1}")
    if terminal.fate is :unpatched { network.unpatched.push((serial, target)) }
    list.push((Move { serial, old_port: home, new_port: target, profile: "gold" }, terminal.fate))
  }

  list
}

// Makes one such part the whole network.
fn clashing_list(split: Split, residents: [Resident]) -> List<(Move, Fate)> {
  var network = Network { last_id: 5 }
  list = add_part(edit network, "", split, residents)
  Outside.set_network(network)
  list
}

// Nobody's identifier has changed, and only a full port or a taken identifier held a move back.
fn expect_ids_kept(list: [(Move, Fate)], summary: Summary, before: Network) {
  for operation in Outside.take_operations() {
    expect operation.place.id == before.places_of(operation.serial)[0].id
  }

  after = Outside.network(Clock.now() + 1h)
  for (move, fate) in list {
    (ending, id) = (summary.endings[move.serial], before.places_of(move.serial)[0].id)
    expect_placed_as_reported(move, ending, after)
    if ending is :skipped {
      expect after.port(move.new_port) is some(port)
        and (port.onus.size == port.capacity or port.onus.any(onu => onu.id == id))
    } else {
      expect ending == if fate is :unpatched { :rolled_back } else { :completed }
    }
  }
}

test "however identifiers clash, each is kept, every move that can is made, and undone" (
  split: Split,
  residents: Residents,
  parallel: Parallel,
) {
  list = clashing_list(split, residents)
  before = Outside.network(Clock.now())
  expect_ids_kept(list, migrate(list, parallel: parallel, keep_ids: true), before)
  expect_restored(migrate(list, undo: true, parallel: parallel, keep_ids: true), before.summary())
}

test "identifiers are kept wherever a run crashes" (split: Split, residents: Residents) {
  list = clashing_list(split, residents)
  before = Outside.network(Clock.now())
  summary = simulate(only: [:crash], () => sim.with_crashes(() => migrate(list, keep_ids: true)))
  expect_ids_kept(list, summary, before)
}

// `went_back_with` is for a run that was killed after its rollback, and `is_denied` for an API that
// has forgotten the deactivation.
data Interruption { id: SmallId, went_back_with: SmallId?, is_denied: Bool }

// Leaves T's move from a to b unfinished. Other clients have since taken the identifiers in
// `taken`.
fn interrupt(move: Move, interruption: Interruption, taken: [(PortName, SmallId)]) {
  Interruption { id, went_back_with, is_denied } = interruption
  var network = Network { capacity: 9, last_id: 9 }
  if not is_denied { network.add("T a {id}") }
  Outside.set_network(network)

  var attempt = Attempt { move, key: "k", way_back_id: id, old_profile: "basic", new_id: 9 }
  Outside.start(attempt)
  if not is_denied {
    _ = operate(attempt.deactivation(), "deactivate", "T", Place { port: "a", id, profile: "" })
  }

  if went_back_with is some(other) and other > 0 {
    attempt = Attempt { ..attempt, way_back_id: other, new_id: none }
    Outside.start(attempt)
    _ = operate(attempt.rollback(), "activate", "T", Place {
      port: "a",
      id: other,
      profile: "basic",
    })
  }

  network = Outside.network(Clock.now())
  for number, (port, wanted) in taken {
    is_free = network.port(port.name)?.onus.all(onu => onu.id != wanted) == true
    if is_free { network.add("U{number} {port.name} {wanted}") }
  }

  Outside.set_network(network)
}

test "however a move was interrupted, it only succeeds with the identifier that it began with" (
  interruption: Interruption,
  taken: List<(PortName, SmallId)>,
  goes_left: Bool,
) {
  interrupt(row_from("a", false, "gold"), interruption, taken)
  row = row_from("a", goes_left, "gold")
  ending = migrate([(row, :works)], keep_ids: true).endings["T"]
  place = place_of_t()
  if place.id != interruption.id {
    expect ending == :rolled_back and place.port == "a"
  } else if ending is not :completed {
    port = Outside.network(Clock.now()).port(row.new_port) else panic("it's b or c")
    expect place.id < port.first_id or port.onus.any(onu => onu.id == place.id)
  }
}

// ## What waiting costs

// Counts the reads that it takes to make the moves and undo them.
fn cost_of(list: [(Move, Fate)], network: Network, keep_ids: Bool) -> Int {
  Outside.start_afresh(copy network, slowness: 0s)
  _ = migrate(list, parallel: 1, keep_ids: keep_ids)
  _ = migrate(list, undo: true, parallel: 1)
  Outside.take_reads()
}

test "parts of a list that share no port cost no more together than apart" (
  first: (Split, Residents),
  second: (Split, Residents),
  keep_ids: Bool,
) {
  var network = Network { last_id: 5 }
  one = add_part(edit network, "1", first.0, first.1)
  other = add_part(edit network, "2", second.0, second.1)
  expect cost_of(one + other, network, keep_ids)
    <= cost_of(one, network, keep_ids) + cost_of(other, network, keep_ids)
}

type CrowdId = u16 where 1 <= it <= 8

// It's bound for b, and comes from a port of its own, so that any two may have one identifier.
data Arrival { id: CrowdId, has_light: Bool }
type Arrivals = List<Arrival> where it.size <= 10

// Port b is full, with the identifiers 1 to 6, and all but `stayers` leave it. They're listed last,
// so every arrival has to wait.
fn crowd_at_b(arrivals: [Arrival], stayers: [CrowdId]) -> List<(Move, Fate)> {
  var network = Network { capacity: 6, last_id: 8 }, list = List<(Move, Fate)>()
  for number, Arrival { id, has_light } in arrivals {
    (serial, home) = ("T{number}", "p{number}")
    network.capacities[home] = 1
    network.add("{serial} {home} {id}")
    if not has_light { network.unpatched.push((serial, "b")) }
    list.push((Move { serial, old_port: home, new_port: "b", profile: "gold" }, :works))
  }

  for id in u16(1)..=6 {
    network.add("B{id} b {id}")
    if stayers.has(id) { continue }
    list.push((Move { serial: "B{id}", old_port: "b", new_port: "c", profile: "gold" }, :works))
  }

  Outside.start_afresh(network, slowness: 20m)
  list
}

test "a place or an identifier that's freed goes to the first listed move that can use it" (
  arrivals: Arrivals,
  stayers: List<CrowdId>,
  parallel: Parallel,
  keep_ids: Bool,
) {
  summary = migrate(crowd_at_b(arrivals, stayers), parallel: parallel, keep_ids: keep_ids)
  var on_b = stayers.filter(id => id <= 6).sorted()
  on_b.dedup()
  for number, Arrival { id, has_light } in arrivals {
    can_go = on_b.size < 6 and not (keep_ids and on_b.has(id))
    expected: Ending = if not can_go {
      :skipped
    } else if has_light {
      :completed
    } else {
      :rolled_back
    }

    expect summary.endings["T{number}"] == expected
    if expected is :completed { on_b.push(id) }
  }
}

test "waiting moves and undos that can all go do so together, up to --parallel" (
  ids: List<CrowdId>,
  stayers: List<CrowdId>,
  parallel: Parallel,
  keep_ids: Bool,
) {
  list = crowd_at_b(ids.first_items(10).map(id => Arrival { id, has_light: true }), stayers)
  before = Outside.network(Clock.now()).summary()
  for undo in [false, true] {
    began = Clock.now()
    _ = migrate(list, undo, parallel, keep_ids)

    // A move has two operations. Those that wait can't share a batch with the last of the others.
    batches = Outside.take_operations().size.ceil_div(2 * parallel) + 1
    expect Clock.now() - began < 40m * batches + 15m
  }

  expect Outside.most_at_once() <= parallel and Outside.network(Clock.now()).summary() == before
}
