// Lines about one payment of 1000, for tests that need no server.
import ./lines { Amount, FileLine, FileStatus, Line, LogLine, LogStatus, Reference }

pub fn log(status: LogStatus, amount: Amount = 1000, refund: Reference? = none) -> Line {
  :log(LogLine { payment: "p", refund, customer: "cy", amount, status, at: Moment.epoch() })
}

pub fn network(
  status: FileStatus,
  amount: Amount = 1000,
  refund: Reference? = none,
  id: Reference = "1",
) -> Line {
  :network(FileLine { id, payment: "p", refund, amount, status })
}

pub fn bank(
  status: FileStatus,
  amount: Amount = 1000,
  refund: Reference? = none,
  id: Reference = "1",
) -> Line {
  :bank(FileLine { id, payment: "p", refund, amount, status })
}
