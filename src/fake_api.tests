// The management API of API.md, in front of the fake network.
import json
import server/scenarios { FakeResponse, PeerRequest, Peers }
import ./fake_network { Network }
import ./olt { Place, Verdict }

pub data Operation { action: Text, serial: Text, place: Place, due: Moment }

// Each call whose method, route, query and body contain all of `words` gets this status, and does
// nothing. The first `spared` such calls are answered as usual, as are any after `times` more.
pub data Refusal {
  words: List<Text>,
  status: Int,
  retry_after: Int = 1,
  spared: Int = 0,
  times: Int = Int.max_value(),
}

// What becomes of one call. It's only carried out if it's `answered`, or its reply is lost.
pub type Mishap = answered | throttled | refused | not_passed_on | reply_lost

// An operation takes effect `delay` after it was started, whether or not anyone still asks about
// it.
pub shared data FakeApi {
  network: Network,
  delay: Duration = 200ms,
  pending: Map<Text, Operation> = Map(),
  ended: Map<Text, Verdict> = Map(),
  call_times: List<Moment> = [],
  refusals: List<Refusal> = [],
  mishaps: List<Mishap> = [],  // These befall the first PUT and the calls after it, in order.
  is_in_trouble: Bool = false,
  at_risk: Set<Text> = Set(),          // A PUT for each of these terminals wasn't turned away.
  denies_deactivations: Bool = false,  // It carries them out, and says that they failed.
}

pub fn FakeApi.catch_up(edit self, now: Moment) {
  for id, operation in copy @pending {
    if operation.due > now { continue }
    _ = @pending.swap_remove(id)
    verdict = if operation.action == "activate" {
      @network.switch_on(operation.serial, operation.place)
    } else {
      @network.switch_off(operation.serial, operation.place.port)
    }

    is_denied = @denies_deactivations and operation.action == "deactivate"
    @ended[id] = if is_denied { :failed("internal error") } else { verdict }
  }
}

fn FakeApi.state_of(self, id: Str) -> FakeResponse {
  if @pending.has(id) {
    return FakeResponse { status: 202, body: `{"state":"pending"}` }
  }

  verdict = @ended.get(id) else return FakeResponse { status: 404 }
  :failed(reason) = verdict else return FakeResponse { body: `{"state":"done"}` }
  FakeResponse { body: json.object().put("state", "failed").put("reason", reason).finish() }
}

pub fn FakeApi.begin(edit self, id: Str, operation: Operation) {
  if not @pending.has(id) and not @ended.has(id) { @pending[id] = operation }
}

pub fn FakeApi.cancel(edit self, id: Str) -> Verdict {
  _ = @pending.swap_remove(id)
  @ended.get_or_insert(id, :failed("canceled"))
}

fn FakeApi.operation_in(self, request: PeerRequest) -> Operation {
  Operation {
    action: request.text_at("action"),
    serial: request.text_at("serial"),
    place: json.try_decode<Place>(request.body) else panic("an order has a place"),
    due: request.at + @delay,
  }
}

pub FakeApi is Peers {
  fn respond(edit self, request: PeerRequest) -> FakeResponse {
    if request.header("authorization") != "Bearer test-token" {
      return FakeResponse { status: 401 }
    }

    @call_times.push(request.at)
    @catch_up(request.at)
    query = request.query.map((name, value) => "{name}={value}")
    call = "{request.route.join(" ")} {query.join("&")} {request.body}"
    for edit refusal in @refusals {
      if not refusal.words.all(word => call.contains(word)) { continue }
      if refusal.spared > 0 {
        refusal.spared -= 1
      } else if refusal.times > 0 {
        refusal.times -= 1
        headers: List<(Text, Text)> = [("retry-after", "{refusal.retry_after}")]
        return FakeResponse { status: refusal.status, headers }
      }
    }

    if request.route is ["PUT", ..] { @is_in_trouble = true }
    mishap = if @is_in_trouble and not @mishaps.is_empty() { @mishaps.remove(0) } else { :answered }
    if request.route is ["PUT", ..] and mishap is not :throttled | :refused {
      @at_risk.add(request.text_at("serial"))
    }

    match mishap {
      :answered => @answer(request)
      :throttled => FakeResponse { status: 429, headers: [("retry-after", "8")] }
      :refused => FakeResponse { status: 422 }
      :not_passed_on => FakeResponse { status: 502 }
      :reply_lost => FakeResponse { ..@answer(request), status: 502 }
    }
  }
}

fn FakeApi.answer(edit self, request: PeerRequest) -> FakeResponse {
  match request.route {
    ["GET", "registrations"] => {
      places = @network.places_of(request.query.get("serial") else "")
      FakeResponse { body: "\{\"registrations\":{json.encode(places)}}" }
    }
    ["GET", "ports"] => {
      port = @network.port(request.query.get("name") else "")
        else return FakeResponse { status: 404 }
      FakeResponse { body: json.encode(port) }
    }
    ["PUT", "operations", id] => {
      @begin(id, @operation_in(request))
      @state_of(id)
    }
    ["GET", "operations", id] => @state_of(id)
    ["DELETE", "operations", id] => {
      _ = @cancel(id)
      @state_of(id)
    }
    else => FakeResponse { status: 404 }
  }
}
