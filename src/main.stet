// ponmove LIST --log FILE
//
// PON_API_URL says where the management API is, and PON_API_TOKEN is its token.

// A panic would leave the moves under way out of service, with no word of it.
must only panic explicitly

import cli
import client
import io
import system
import tasks
import web
import server/mailbox
import ./api { Api, Turns }
import ./journal { Ending, History, Journal, Lines, LogFile }
import ./migration { Count, Summary }
import ./mover
import ./moves { Move }
import ./olt { Olt }
import ./placing
import ./policy { Policy }
import ./resumer
import ./slots

// The rules that mover.stet and resumer.stet prove can't be bypassed.
claim never uses Olt.activate except [mover.carry_out, resumer.resume]
claim never uses Olt.deactivate except [mover.carry_out]

claim never uses slots.Slots except [
  mover.carry_out,
  resumer.resume,
  resumer.hold_places,
  placing.survey,
]

// Nor can those in api.stet.
claim never uses api.Api.perform except [Olt.activate, Olt.deactivate]
claim never uses network except [api.Api.call]

// Moves ONUs between OLT ports, through the management API at $PON_API_URL, with $PON_API_TOKEN.
data Options {
  list: cli.File,  // a CSV file with the columns serial, old_port, new_port and profile
  log: cli.File,  // the log of moves; give the same one to carry on from an earlier run
  rate: api.CallsPerMinute = 300,  // make at most this many calls a minute
  parallel: Count = 8,  // move this many terminals at once
  max_stranded: Count = 3,  // start no more moves once this many are stranded
  undo: Bool,  // take each listed terminal back to where the log says it was
  keep_ids: Bool,  // give a moved terminal the identifier that it had, or else don't move it
  one_way: Bool,  // move a terminal even if its old port wouldn't take it back
  timeout: Wait = 30s,  // wait this long for each reply
  patience: Wait = 2m,  // keep asking this long for each step of a move
}

type Wait = Duration where it > 0s, "must be more than 0s"

Options is cli.Cli { list as "LIST" }

const all_completed: u8 = 0
const some_not_moved: u8 = 1
const could_not_start: u8 = 2
const some_stranded: u8 = 3

fn warn(message: Str) { Log.line("ponmove: {system.unquoted_line(message)}") }

fn refuse(message: Str) -> u8 {
  warn(message)
  could_not_start
}

fn migrate(
  list: [Move],
  history: History,
  edit log: LogFile,
  service: Api,
  options: Options,
) -> Summary {
  policy = Policy { undo: options.undo, keep_ids: options.keep_ids, one_way: options.one_way }
  with Http = client.new_pool(quiet: true),
      Turns = api.turns(options.rate),
      Olt = service,
      Lines = mailbox.new(),
      Journal = journal.Sender {} {
    tasks.cancel_when_with(
      edit log,
      () => migration.run(list, history, policy, options.parallel, options.max_stranded),
      lent => lent.serve(),
    )
  }
}

// Sums up the run on standard error, and returns its exit code.
fn conclude(summary: Summary, log_failure: Text?) -> u8 {
  // These are the codes that README.md gives.
  claim result
    == if summary.endings.values().has(:stranded) {
      3
    } else if (every _, ending in summary.endings { ending is :completed })
        and summary.stop_reason is none
        and log_failure is none {
          0
        } else {
          1
        }

  if log_failure is some(reason) { warn("the log is incomplete: {reason}") }
  if summary.stop_reason is some(reason) { warn("stopped, since {reason}") }
  warn(Ending.all.map(ending => "{summary.serials(ending).size} {ending.label}").join(", "))

  stranded = summary.serials(:stranded)
  if not stranded.is_empty() {
    warn("these may be out of service: {stranded.join(" ")}")
    return some_stranded
  }

  is_complete = summary.endings.all((_, ending) => ending is :completed)
  is_clean = summary.stop_reason is none and log_failure is none
  if is_complete and is_clean { all_completed } else { some_not_moved }
}

spec fn is_as_given(policy: Policy) -> Bool {
  any cli.read<Options>(_, _, _, _, _) returned given {
    policy.undo == given.undo
      and policy.keep_ids == given.keep_ids
      and policy.one_way == given.one_way
  }
}

fn main() -> u8 {
  // The run and each of its moves go by the command line. Only that can waive the way back.
  claim before migration.run(_, _, policy, _, _) { is_as_given(policy) }
  claim before mover.carry_out(_, policy, _) { is_as_given(policy) }

  // Once the run has begun, its summary decides the exit code.
  claim after migration.run(_, _, _, _, _) returned summary { conclude(summary) called }
  claim if last conclude returned code {
    result == code
  } else {
    result != 0 or migration.run never called
  }

  options = cli.read<Options>("ponmove") catch e { return cli.report(e) }
  list = moves.parse(io.read_text(options.list.path())) catch e {
    return refuse("can't use the list: {e}")
  }

  if options.undo {
    existing = io.stat(options.log.path()) catch e { return refuse("can't use the log: {e}") }
    if existing is none { return refuse("no log to undo") }
  }

  site = web.from_env(url: "PON_API_URL", bearer: "PON_API_TOKEN") catch e { return refuse("{e}") }
  service = Api {
    client: web.Client { ..site, timeout: options.timeout },
    patience: options.patience,
  }

  var (log, history) = journal.open(options.log.path()) catch e {
    if e is io.Error { reason: :busy, .. } { return refuse("another run is using the log") }
    return refuse("can't use the log: {e}")
  }

  summary = migrate(list, history, edit log, service, options)
  conclude(summary, log.failure)
}
