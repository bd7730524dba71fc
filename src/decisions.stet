// The company's decision table, which says what to do about a payment given its three records.
import json { Json }
import ./lines { FileLine, LogLine, Records }

// What a source says of a payment. It's `conflicting` if its lines can't be read as one story, as
// when it settled the payment twice.
pub type LogStory = succeeded | failed | timed_out | missing | conflicting
pub type FileStory = settled | declined | missing | conflicting | other_amount

// `is_complete` says that every batch has arrived, in each cycle that mentions the payment.
// `may_wait` says that it's undecided, and that its window is open.
pub data Evidence is Json {
  log: LogStory,
  network: FileStory,
  bank: FileStory,
  is_complete: Bool,
  may_wait: Bool,
}

// `matched` confirms a payment with no adjustment, while `confirm` and `reverse` propose one.
pub type Verdict =
  | matched
  | nothing_moved
  | confirm
  | reverse
  | wait_for_batches
  | wait_for_settlement
  | review

// The first row that fits wins.
table decide(
  log: LogStory,
  network: FileStory,
  bank: FileStory,
  is_complete: Bool,
  may_wait: Bool,
) -> Verdict {
  :succeeded                          | :settled              | :settled              | _     | _    => :matched
  :timed_out                          | :settled              | :settled              | _     | _    => :confirm

  // Anything else could be changed by a line that's still on its way.
  _                                   | _                     | _                     | false | _    => :wait_for_batches

  // It may just have missed both files' cut-off.
  :succeeded or :timed_out            | :missing              | :missing              | _     | true => :wait_for_settlement

  // The customer was told that it failed, but was charged.
  :failed                             | :settled              | :settled              | _     | _    => :reverse

  // Neither file moved any money.
  :timed_out                          | :declined or :missing | :declined or :missing | _     | _    => :reverse
  :failed or :missing                 | :declined or :missing | :declined or :missing | _     | _    => :nothing_moved

  // One side has settled, and the other may yet do so in a later cycle.
  :succeeded or :failed or :timed_out | :settled              | :missing              | _     | _    => :wait_for_settlement
  :succeeded or :failed or :timed_out | :missing              | :settled              | _     | _    => :wait_for_settlement

  _                                   | _                     | _                     | _     | _    => :review
}

pub fn Evidence.verdict(self) -> Verdict { decide(@log, @network, @bank, @is_complete, @may_wait) }

pub fn evidence(records: Records, is_complete: Bool, may_wait: Bool) -> Evidence {
  logged = records.first_logged()
  Evidence {
    log: if records.log.size > 1 { :conflicting } else { log_story(logged) },
    network: file_story(records.network, logged),
    bank: file_story(records.bank, logged),
    is_complete,
    may_wait,
  }
}

fn log_story(logged: LogLine?) -> LogStory {
  line = logged else return :missing
  match line.status {
    :succeeded => :succeeded
    :failed => :failed
    :timed_out => :timed_out
  }
}

fn file_story(filed: Set<FileLine>, logged: LogLine?) -> FileStory {
  if filed.is_empty() { return :missing }
  if filed.all(line => line.status is :declined) { return :declined }
  if filed.size > 1 { return :conflicting }
  if logged is some(line) and line.amount != filed.key_at(0).amount { return :other_amount }
  :settled
}

pub fn verdict(records: Records, is_complete: Bool, may_wait: Bool) -> Verdict {
  // Until every batch has arrived, only three lines that are there can decide anything.
  claim if not is_complete { result is :matched | :confirm | :wait_for_batches }
  claim if is_complete { result is not :wait_for_batches }

  // A payment is confirmed only if both files settled it, once, for the amount in the log.
  claim if result is :matched | :confirm {
    records.log.size == 1
      and records.network.size == 1
      and records.bank.size == 1
      and (every logged in records.log {
        logged.status is not :failed
          and (every line in records.network { settles(line, logged) })
          and (every line in records.bank { settles(line, logged) })
      })
  }

  // It needs no second person only if the log says that it succeeded.
  claim if result is :matched {
    every logged in records.log { logged.status is :succeeded }
  }

  // It's reversed only if neither file moved money, or both charged for what the log says failed.
  claim if result is :reverse {
    (moved_nothing(records.network) and moved_nothing(records.bank)) or any logged in records.log {
      logged.status is :failed
        and (any line in records.network { settles(line, logged) })
        and (any line in records.bank { settles(line, logged) })
    }
  }

  // A customer who was told that it succeeded never has it reversed by the table.
  claim if result is :reverse {
    every logged in records.log { logged.status is not :succeeded }
  }

  // Nothing is set aside while a file shows money moving, or a customer is left without an answer.
  claim if result is :nothing_moved {
    moved_nothing(records.network)
      and moved_nothing(records.bank)
      and (every logged in records.log { logged.status is :failed })
  }

  // While it may wait, a file's silence is no reason to do anything else.
  claim if is_complete and may_wait {
    (result is :wait_for_settlement) == lacks_only_settlement(records)
  }

  evidence(records, is_complete, may_wait).verdict()
}

// The log has one line. Either one file has settled it and the other is silent, or both are silent
// and the log doesn't say that it failed.
pub spec fn lacks_only_settlement(records: Records) -> Bool {
  records.log.size == 1
    and records.network.size + records.bank.size <= 1
    and every logged in records.log {
      (every line in records.network { settles(line, logged) })
        and (every line in records.bank { settles(line, logged) })
        and (records.network.size + records.bank.size == 1 or logged.status is not :failed)
    }
}

spec fn settles(line: FileLine, logged: LogLine) -> Bool {
  line.status is :settled and line.amount == logged.amount
}

spec fn moved_nothing(filed: Set<FileLine>) -> Bool {
  every line in filed { line.status is :declined }
}

pub data TableRow is Json { evidence: Evidence, verdict: Verdict }

// The table with every case spelled out, for people to check.
pub fn whole_table() -> List<TableRow> {
  var rows = List<TableRow>()
  for (is_complete, may_wait) in [(true, false), (false, false), (true, true), (false, true)] {
    for log in LogStory.all {
      for network in FileStory.all {
        for bank in FileStory.all {
          case = Evidence { log, network, bank, is_complete, may_wait }
          rows.push(TableRow { evidence: case, verdict: case.verdict() })
        }
      }
    }
  }

  rows
}
