// These tests script the API's replies, byte by byte, on a simulated network.
import client
import fake_net
import test_peers { Step, with_peers }

with fake_net, Http = client.new_pool(quiet: true), Turns = turns(600)

// `whole` closes the connection after the reply, and `dropped` closes it with no reply.
type Delivery = whole | kept_open | dropped

data Reply {
  status: Int = 200,
  body: Text = "",
  headers: Text = "",
  after_ms: Int = 20,
  delivery: Delivery = :whole,
}

const pending = Reply { status: 202, body: `{"state":"pending"}` }
const done = Reply { body: `{"state":"done"}` }
const canceled = Reply { body: `{"state":"failed","reason":"canceled"}` }
const nowhere = Reply { body: `{"registrations":[]}` }
const too_slow = Reply { ..done, after_ms: 6_000 }

fn Reply.steps(self) -> List<Step> {
  head = "HTTP/1.1 {@status} X\r\n{@headers}content-length: {@body.size}\r\n"
  close = Step { action: :close }
  match @delivery {
    :whole => [test_peers.send(@after_ms, "{head}connection: close\r\n\r\n{@body}"), close]
    :kept_open => [test_peers.send(@after_ms, "{head}\r\n{@body}")]
    :dropped => [close]
  }
}

data Heard { at_ms: Int, request: Text }
type Exchange<R> { result: R?, heard: List<Heard> }

fn Exchange.methods<R>(self) -> Text { @heard.map(each => each.request.cut(' ').0).join(" ") }

// Gives the replies in order, and then repeats the last.
fn against<R: Owned>(replies: [Reply], work: concurrent fn(Api) -> R) -> Exchange<R> {
  api = Api { client: web.Client { site: web.site("http://olt:80"), timeout: 5s }, patience: 10s }
  var heard = List<Heard>()
  run = with_peers(
    48h,
    [test_peers.Server { port: 80 }],
    [],
    (event, received) => {
      request = test_peers.read_http_message(edit received) else return []
      heard.push(Heard { at_ms: event.at_ms, request })
      replies[min(heard.size, replies.size) - 1].steps()
    },
    () => work(api),
  )
  Exchange { result: run.result, heard }
}

// Each is a run of its own, so an outage in one doesn't stop the next.
fn deactivating(replies: [Reply]) -> Exchange<Verdict> {
  place = Place { port: "1/1", id: 7, profile: "basic" }
  with Stop = stop.Switch.new() {
    against(replies, api => api.perform("op", :deactivate, "X", place))
  }
}

test "an operation is polled until the port confirms it" {
  exchange = deactivating([Reply { ..pending, after_ms: 4_000 }, pending, done])
  expect exchange.result == :done and exchange.methods() == "PUT GET GET"
  expect exchange.heard[0].request.ends_with(
    `{"action":"deactivate","serial":"X","port":"1/1","id":7,"profile":"basic"}`
  )
}

test "after a late or failing reply, the same operation is sent again" {
  exchange = deactivating([each(too_slow, Reply { status: 500 }, Reply { status: 408 }), done])
  expect exchange.result == :done and exchange.methods() == "PUT PUT"
  expect exchange.heard.all(each => each.request.starts_with("PUT /operations/op "))
}

test "a 2xx that doesn't say done is no confirmation" {
  exchange = deactivating([Reply { body: each("", "\{}", "<html>", `{"state":"ok"}`) }])
  expect exchange.result is some(:unknown(_))
}

test "`done` is no confirmation under any status but a 2xx" {
  exchange = deactivating([Reply { ..done, status: each(303, 500, 503) }])
  expect exchange.result is some(:unknown(_))
}

test "an operation can fail without a reason" {
  expect deactivating([Reply { body: `{"state":"failed"}` }]).result
    == :failed("no reason was given")
}

test "an operation that stays pending is canceled, unless it ends just then" {
  stuck = List.filled(7, pending)
  exchange = deactivating(stuck + [canceled])
  expect exchange.result == :failed("canceled (given up on, as it's still pending)")
  expect exchange.methods() == "PUT GET GET GET GET GET GET DELETE"
  expect deactivating(stuck + [done]).result == :done
  expect deactivating(stuck).result == :unknown("it's still pending")
}

test "a refusal shows that an operation wasn't started only if no earlier try may have arrived" {
  refusal = Reply { status: each(403, 422) }
  exchange = deactivating([refusal])
  expect exchange.result is some(:not_started(_)) and exchange.methods() == "PUT"

  doubtful = deactivating([too_slow, refusal])
  expect doubtful.result is some(:unknown(_)) and doubtful.methods() == "PUT PUT DELETE"
}

test "a wait that the API asks for is honored, and doesn't use up the patience" {
  throttled = Reply { status: each(429, 503), headers: "retry-after: 600\r\n" }
  exchange = deactivating([throttled, pending, done])
  expect exchange.result == :done and exchange.methods() == "PUT PUT GET"
  expect exchange.heard[1].at_ms >= 600_000
}

test "a wait can be given as a date, and lasts a day at most" {
  throttled = Reply { status: 429, headers: "retry-after: Fri, 01 Jan 2100 00:00:00 GMT\r\n" }
  exchange = deactivating([throttled, done])
  expect exchange.result == :done and 86_400_000 <= exchange.heard[1].at_ms < 86_410_000
}

test "callers share the rate limit, and a 429 holds them all back" {
  exchange = against(
    [nowhere, Reply { status: 429 }, nowhere],
    api => tasks.map_index(6, _ => api.locate("X")),
  )
  expect exchange.result is some(all) and all.all(each => each == :found([]))

  times = exchange.heard.map(each => each.at_ms)
  expect times.size == 7 and times[2] - times[1] >= 1_000
  for i in 1..times.size { expect times[i] - times[i - 1] >= 100 }
}

test "a call whose pooled connection is dropped waits for a turn before it's sent again" {
  exchange =
    deactivating([Reply { ..pending, delivery: :kept_open }, Reply { delivery: :dropped }, done])
  expect exchange.result == :done and exchange.methods() == "PUT GET GET"
  expect exchange.heard[2].at_ms - exchange.heard[1].at_ms >= 100
}

test "a read is tried again, unless it's refused" {
  exchange =
    against([Reply { status: 502 }, Reply { body: "\{}" }, nowhere], api => api.locate("X"))
  expect exchange.result == :found([]) and exchange.heard.size == 3

  missing = against([Reply { status: 404 }], api => api.read_port("1/1&x"))
  expect missing.result is some(:failed(:unreadable(_))) and missing.heard.size == 1
  expect missing.heard[0].request.starts_with("GET /ports?name=1%2F1%26x ")
}

test "an error never means that a terminal is on no port" {
  reply = each(
    Reply { ..nowhere, status: 404 },
    Reply { ..nowhere, status: 500 },
    Reply { body: "\{}" },
    Reply { body: `{"registrations":null}` },
    Reply { body: `{"registrations":[{"port":"1/1","id":65536,"profile":"basic"}]}` },
  )
  expect against([reply], api => api.locate("X")).result is some(:failed(:unreadable(_)))
}

test "a port that doesn't list its terminals isn't taken for an empty one" {
  onus = each("", `,"onus":null`, `,"onus":[{"serial":"X"}]`)
  reply = Reply { body: `{"name":"a","capacity":8,"first_id":0,"last_id":9` + onus + "}" }
  expect against([reply], api => api.read_port("a")).result is some(:failed(:unreadable(_)))
}

test "an API that's silent, or rejects the token, is unavailable" {
  exchange = against([each(too_slow, Reply { status: 401 })], api => api.locate("X"))
  expect exchange.result is some(:failed(:unavailable(_)))
}

test "an operation that got a 507 may have arrived, even if the reply asks for a wait" {
  full = Reply { status: 507, headers: "retry-after: 1\r\n" }
  expect deactivating([full]).result is some(:unknown(_))
}

// A 408 or a 499 says that a call was cut short. It stays in doubt, which is on the safe side.
test "an error rules an operation out just when API.md says that it wasn't carried out" {
  (status, asks_to_wait) = (each(300..600), each(false, true))
  reply = Reply { status, headers: if asks_to_wait { "retry-after: 1\r\n" } else { "" } }
  expect (deactivating([reply]).result is some(:not_started(_)))
    == ((400 <= status <= 499 and status is not 408 | 499) or (status == 503 and asks_to_wait))
}
