// Provides the port Olt over HTTP. API.md describes the calls.
import backoff
import json { Json }
import rate_limit
import tasks
import web
import ./olt { Olt, Place, Problem, Verdict }
import ./slots { Port }
import ./stop { Stop }

pub shared port Turns = rate_limit.Limiter

pub type CallsPerMinute = Int where 1 <= it <= 60_000

// Spaces the calls evenly, which suits a throttle whatever period it counts over.
pub fn turns(rate: CallsPerMinute) -> rate_limit.Limiter {
  rate_limit.Limiter.new(rate_limit.WindowLimit { n: 1, per: 1m / rate })
}

// `patience` is how long to keep asking for one thing. Time spent waiting for a turn isn't counted,
// so a long pause that the API asks for doesn't by itself fail a move.
pub data Api { client: web.Client, patience: Duration }

// With `ends_on_stop`, no wait is sat out and no call is made once the run is stopped.
type Patience { left: Duration, tries: Int = 0, ends_on_stop: Bool = false }

fn Patience.sit_out<R: Owned, E>(self, wait: fn() -> R fails E) -> R fails E {
  if @ends_on_stop { stop.interruptible(wait) } else { wait() }
}

// Sleeps before another try, or returns false if it's time to give up.
fn Patience.wait(edit self) -> Bool {
  if @left <= 0s { return false }
  @tries += 1
  delay = backoff.delay_after(@tries, 250ms, 5s)
  @left -= delay
  @sit_out(() => tasks.sleep(delay)) is :woke
}

// Makes one call when its turn comes.
fn Api.call(self, path: Url, request: web.Request, edit patience: Patience) -> web.SendResult {
  // Each request has a turn of its own, and a wait that its reply asks for is passed on in full.
  claim before web.Client.send(_, address, sent) {
    rate_limit.wait_for_turn returned _
      and web.Client.send never called
      and identical(address, path)
      and identical(sent, web.Request { ..request, truncate_body: true, effect: :once })
  }

  claim after web.Client.send(_, _, _) returned :response(response) {
    response.status is not 429 | 503
      or any Clock.now() returned now {
        match response.retry_after(now) {
          some(asked) => Turns.pause(asked) called
          none => response.status == 503 or Turns.pause(1s) called
        }
      }
  }

  // What it returns is the API's reply, or else says that nothing was sent.
  claim (last web.Client.send returned reply and identical(result, reply))
    or (web.Client.send never called and result is :not_sent(_))

  patience.sit_out(() => rate_limit.wait_for_turn(Turns)) catch e { return :not_sent(:no_turn(e)) }

  // The stop may have come together with the turn. The call itself is left to finish.
  if patience.ends_on_stop and Stop.check() is not none { return :not_sent(:no_turn(:by_sibling)) }
  sent_at = Clock.monotonic()

  // `truncate_body` keeps the Retry-After of a reply whose body breaks off. Without `:once`, the
  // client would send a GET again, with no turn, if its pooled connection was dropped.
  reply = @client.send(path, web.Request { ..request, truncate_body: true, effect: :once })
  patience.left -= Clock.monotonic() - sent_at
  if reply is :response(response) and requested_pause(response) is some(pause) {
    Turns.pause(pause)
  }

  reply
}

fn requested_pause(response: web.Response) -> Duration? {
  match response.status {
    429 => response.retry_after(Clock.now()) else 1s
    503 => response.retry_after(Clock.now())
    else => none
  }
}

// Whether the trouble is with the API or the token, and not with what was asked.
fn is_unavailable(reply: web.SendResult) -> Bool {
  :response(response) = reply else return true
  response.status is 401 | 403 | 429 | 502 | 503 | 504
}

fn decode<T: Json + Owned>(reply: web.SendResult) -> T {
  :response(response) = reply else fail Problem.unavailable(reply.describe())
  reason = "the API answered with status {response.status}"
  if is_unavailable(reply) { fail Problem.unavailable(reason) }
  if not response.ok() { fail Problem.unreadable(reason) }
  json.decode<T>(response.body) catch e { fail Problem.unreadable("the API's reply is wrong: {e}") }
}

// Whether asking again would be pointless.
fn is_refusal(reply: web.SendResult) -> Bool {
  match reply {
    :response(response) => 300 <= response.status < 500 and response.status is not 408 | 429
    :not_sent(cause) => cause.is_lasting()
    :invalid(_) => true
    :too_large(_, _) | :truncated(_, _) | :lost(_) | :timed_out | :canceled(_) => false
  }
}

fn Api.read<T: Json + Owned>(self, path: Url) -> T {
  // Only the move knows whether a stop should interrupt its reads.
  claim Stop.check never called

  var patience = Patience { left: @patience }
  loop {
    reply = @call(path, web.Request {}, edit patience)
    return decode<T>(reply) catch problem {
      if not is_refusal(reply) and patience.wait() { continue }
      fail problem
    }
  }
}

// ## Operations

type Action = deactivate | activate
data Order is Json { action: Action, serial: Text, port: Text, id: slots.OnuId, profile: Text }

type State = pending | done | failed
data Progress is Json { state: State, reason: Text? }

fn address_of(operation: Str) -> Url { "/operations/{operation}" }

// The reply is a 2xx whose body gives the operation this state.
spec fn says(reply: web.SendResult, state: State) -> Bool {
  :response(response) = reply else return false
  progress = json.decode<Progress>(response.body) catch _ { return false }
  200 <= response.status <= 299 and progress.state == state
}

spec fn was_last_said(state: State) -> Bool { last Api.call returned reply and says(reply, state) }

// Of the statuses that the library would believe, only API.md's count.
spec fn was_nothing_carried_out() -> Bool {
  every Api.call(_, _, _, _) returned reply {
    reply.shows_not_done() and reply.status() is none | some(400..=499 | 503)
  }
}

// A reply only settles an operation if it says so. Any other leaves it unknown.
fn verdict_of(reply: web.SendResult) -> Verdict {
  claim (result is :done) == says(reply, :done)
  claim (result is :failed(_)) == says(reply, :failed)
  claim result is not :not_started(_)

  progress = decode<Progress>(reply) catch problem { return :unknown(problem.reason()) }
  match progress.state {
    :pending => :unknown("it's still pending")
    :done => :done
    :failed => :failed(progress.reason else "no reason was given")
  }
}

// The library rules out more than API.md does, such as a 507 with Retry-After.
fn may_take_effect(reply: web.SendResult) -> Bool {
  not reply.shows_not_done() or (reply.status() is some(status) and status is not 400..=499 | 503)
}

// Starts an operation and waits for it to end. One that takes too long is canceled, so that it
// can't take effect after the move has gone on without it.
fn Api.perform(self, operation: Str, action: Action, serial: Str, place: Place) -> Verdict {
  // Every try names this operation and gives this order, so a repeat can't start another.
  claim before Api.call(_, path, request, _) {
    order = Order { action, serial, port: place.port, id: place.id, profile: place.profile }
    identical(path, address_of(operation))
      and (request.method != "PUT" or (request.body is :json(sent) and sent == json.encode(order)))
  }

  // Only the API's own word confirms it or fails it. It's only not started if it never arrived.
  claim (result is :done) == was_last_said(:done)
  claim if result is :failed(_) { was_last_said(:failed) }
  claim if result is :not_started(_) { was_nothing_carried_out() }

  // Once the run is stopped, a deactivation is only sent if an earlier try may have arrived. A
  // check from before the wait for its turn won't do.
  claim before web.Client.send(_, _, _) {
    action is :activate
      or not was_nothing_carried_out()
      or ((last Stop.check returned none)
        and after Patience.sit_out(_, _) returned _ { Stop.check called })
  }

  // A stop makes no difference to any other operation.
  claim before Stop.check() { action is :deactivate and was_nothing_carried_out() }

  body =
    json.encode(Order { action, serial, port: place.port, id: place.id, profile: place.profile })
  var patience = Patience { left: @patience, ends_on_stop: action is :deactivate }
  var is_accepted = false, may_have_arrived = false
  loop {
    invariant may_have_arrived == not was_nothing_carried_out()
    invariant patience.ends_on_stop == (action is :deactivate and not may_have_arrived)

    request = if is_accepted {
      web.Request {}
    } else {
      web.Request { method: "PUT", body: :json(body) }
    }

    reply = @call(address_of(operation), request, edit patience)
    verdict = verdict_of(reply)
    :unknown(reason) = verdict else return verdict

    if reply is :response(response) and response.ok() { is_accepted = true }
    if may_take_effect(reply) {
      may_have_arrived = true
      patience.ends_on_stop = false
    }

    if is_refusal(reply) or not patience.wait() {
      if not is_accepted and is_unavailable(reply) { Stop.note_outage(reason) }
      if not may_have_arrived { return :not_started(reason) }
      settled = @cancel(operation)
      return if settled is :failed(why) {
        :failed("{why} (given up on, as {reason})")
      } else {
        settled
      }
    }
  }
}

// Cancels an operation, and finds out how it ended.
fn Api.cancel(self, operation: Str) -> Verdict {
  claim before Api.call(_, path, request, _) {
    identical(path, address_of(operation)) and request.method == "DELETE"
  }

  claim (result is :done) == was_last_said(:done)
  claim (result is :failed(_)) == was_last_said(:failed)
  claim result is not :not_started(_)
  claim Stop.check never called

  var patience = Patience { left: @patience }
  loop {
    reply = @call(address_of(operation), web.Request { method: "DELETE" }, edit patience)
    verdict = verdict_of(reply)
    if verdict is not :unknown(_) or is_refusal(reply) or not patience.wait() { return verdict }
  }
}

data Registrations is Json { registrations: List<Place> }

pub Api is Olt {
  fn locate(self, serial: Str) -> Olt.locate {
    // An empty list lets the terminal be activated, so an error must never be taken for one.
    claim if result is :found(places) {
      last Api.call returned :response(response)
        and 200 <= response.status <= 299
        and json.decode<Registrations>(response.body).registrations == places
    }

    found = @read<Registrations>("/registrations?serial={serial}") catch e { return :failed(e) }
    :found(found.registrations)
  }

  fn read_port(self, name: Str) -> Olt.read_port {
    claim if result is :found(port) {
      last Api.call returned :response(response)
        and 200 <= response.status <= 299
        and json.decode<Port>(response.body) == port
    }

    :found(@read<Port>("/ports?name={name}") catch e { return :failed(e) })
  }

  fn deactivate(self, operation: Str, serial: Str, place: Place) -> Olt.deactivate {
    claim before Api.perform(_, id, action, terminal, at) {
      (id, action, terminal, at) == (operation, Action.deactivate, serial, place)
    }

    claim last Api.perform returned verdict and result == :ok(verdict)

    :ok(@perform(operation, :deactivate, serial, place))
  }

  fn activate(self, operation: Str, serial: Str, place: Place) -> Olt.activate {
    claim before Api.perform(_, id, action, terminal, at) {
      (id, action, terminal, at) == (operation, Action.activate, serial, place)
    }

    claim last Api.perform returned verdict and result == :ok(verdict)

    :ok(@perform(operation, :activate, serial, place))
  }

  fn settle(self, operation: Str) -> Olt.settle {
    claim last Api.cancel(_, id) returned verdict and id == operation and result == :ok(verdict)

    :ok(@cancel(operation))
  }
}
