# The management API
This is what ponmove expects at `PON_API_URL`. Every call has the header
`Authorization: Bearer $PON_API_TOKEN`, and every body is JSON. Other fields in a reply are ignored.

## Reading
`GET /registrations?serial=ALCL0001` lists each place where a terminal is registered, on any port.
The list is empty if there's none.

    {"registrations": [{"port": "1/1/1", "id": 7, "profile": "basic"}]}

`GET /ports?name=1/1/2` describes a port, or answers 404. `capacity` is its split, and its
identifiers run from `first_id` to `last_id`, within 0 to 65535.

    {"name": "1/1/2", "capacity": 64, "first_id": 0, "last_id": 127,
     "onus": [{"serial": "ALCL0002", "id": 0}]}

Both must reflect every operation that has been reported as done. A port must list each serial
number as it was sent, though the case may differ.

## Changing
A change is an *operation*, whose id the client chooses.

| Call | What it does |
|-|-|
| `PUT /operations/ID` | Starts the operation. If ID is already known, it starts nothing. |
| `GET /operations/ID` | Asks how it's going. |
| `DELETE /operations/ID` | Cancels it, unless it has ended. An unknown ID is recorded as failed, so that a PUT that arrives late does nothing. |

The body of a PUT is as follows, where `action` is `deactivate` or `activate`.

    {"action": "activate", "serial": "ALCL0001", "port": "1/1/2", "id": 1, "profile": "gold"}

All three answer with a 2xx and the operation's state.

| Reply | What it means |
|-|-|
| `{"state": "pending"}` | It hasn't ended. |
| `{"state": "done"}` | The port has confirmed the change. |
| `{"state": "failed", "reason": "no light"}` | It changed nothing, and never will. |

The API should fail an activation whose identifier is taken or whose port is full. ponmove checks
both just before it asks, but can't keep another client out of that gap.

## Errors and throttling
A 4xx, or a 503 with `Retry-After`, means that the call wasn't carried out. After any other error,
or no reply, ponmove assumes that it may have been, or may yet be. It assumes so of a 408 and a 499
too.

A 429 holds back all calls for as long as its `Retry-After` says, up to a day, or else for a second.
So does a 503 that has the header.
