// The lines that the three sources send, and the pairing of those that are about the same thing.
import json { Json }
import sql { Row }

// In the currency's smallest unit. The limit keeps the total of the largest cycle within an Int.
pub type Amount = Int where 1 <= it <= 100_000_000_000

// The name of a payment, a refund, a customer or a line. It's compared exactly.
pub type Reference = Text where 1 <= it.char_count() <= 100

pub type Source = log | network | bank
pub Source is Json
pub Source is Row

pub type LogStatus = succeeded | failed | timed_out
pub LogStatus is Row

pub type FileStatus = settled | declined
pub FileStatus is Row

// A line of the company's log. It's about the payment itself, unless it names a refund of it.
pub data LogLine is Json, Row {
  payment: Reference,
  refund: Reference? = none,
  customer: Reference,
  amount: Amount,
  status: LogStatus,
  at: Moment,
}

// A line of the network's or the bank's file. Its `id` is the sender's own, and is what tells two
// equal pieces of a refund from one piece that was sent twice.
pub data FileLine is Json, Row {
  id: Reference,
  payment: Reference,
  refund: Reference? = none,
  amount: Amount,
  status: FileStatus,
}

pub type Line = log(LogLine) | network(FileLine) | bank(FileLine)

pub fn Line.payment(self) -> Reference {
  match self {
    :log(line) => line.payment
    :network(line) | :bank(line) => line.payment
  }
}

pub fn Line.refund(self) -> Reference? {
  match self {
    :log(line) => line.refund
    :network(line) | :bank(line) => line.refund
  }
}

// The amount that this line is sure has moved.
pub fn Line.moved(self) -> Int {
  match self {
    :log(line) => if line.status is :succeeded { line.amount } else { 0 }
    :network(line) | :bank(line) => if line.status is :settled { line.amount } else { 0 }
  }
}

// The three records of one payment, or of one refund. Each has its lines in the order they came.
pub type Records {
  pub readonly log: Set<LogLine> = Set(),
  pub readonly network: Set<FileLine> = Set(),
  pub readonly bank: Set<FileLine> = Set(),

  // Every cycle that has had one of these lines, even as a repeat.
  pub readonly cycles: Set<Int> = Set(),

  // The one that loaded the first log line.
  pub readonly first_cycle: Int? = none,
}
  claim (@first_cycle is none) == @log.is_empty()

pub type Novelty = new | repeat_in_new_cycle | repeat

pub fn Records.new() -> Records { Records {} }

pub fn Records.add(edit self, cycle: Int, line: Line) -> Novelty {
  // A line counts once, however often and in whichever cycle it comes.
  claim (result is :new) == not (old self).has(line)
  claim @has(line) and @cycles.has(cycle)
  claim @size() == (old self).size() + if result is :new { 1 } else { 0 }
  claim if result is not :new {
    @log == old @log and @network == old @network and @bank == old @bank
  }

  // No line and no cycle is forgotten.
  claim every earlier: Line {
    if (old self).has(earlier) { @has(earlier) }
  }

  claim every earlier in old @cycles { @cycles.has(earlier) }

  // No later line or repeat moves the item to another cycle's window.
  claim @first_cycle
    == if line is :log(_) and (old @log).is_empty() { some(cycle) } else { old @first_cycle }

  if line is :log(_) and @log.is_empty() { @first_cycle = cycle }
  is_new = match line {
    :log(logged) => @log.add(logged)
    :network(filed) => @network.add(filed)
    :bank(filed) => @bank.add(filed)
  }

  is_new_cycle = @cycles.add(cycle)
  if is_new { :new } else if is_new_cycle { :repeat_in_new_cycle } else { :repeat }
}

pub spec fn Records.has(self, line: Line) -> Bool {
  match line {
    :log(logged) => @log.has(logged)
    :network(filed) => @network.has(filed)
    :bank(filed) => @bank.has(filed)
  }
}

// The number of different lines. Since none is ever removed, it also serves as a version.
pub fn Records.size(self) -> Int { @log.size + @network.size + @bank.size }

// The line that gives the customer and the amount, even if the log later contradicts it.
pub fn Records.first_logged(self) -> LogLine? {
  if @log.is_empty() { none } else { @log.key_at(0) }
}

// What a batch added. Repeated lines are counted, but their amounts aren't.
pub data Totals is Json, Row {
  new_lines: Int = 0,
  repeated_lines: Int = 0,
  paid: Int = 0,
  refunded: Int = 0,
}

pub fn Totals.count(edit self, line: Line, novelty: Novelty) {
  claim if novelty is not :new {
    self == Totals { ..old self, repeated_lines: @repeated_lines }
  }

  claim if novelty is :new {
    @new_lines == old @new_lines + 1
      and @paid + @refunded == old @paid + old @refunded + line.moved()
  }

  claim if line.refund() is none { @refunded == old @refunded } else { @paid == old @paid }

  if novelty is not :new {
    @repeated_lines += 1
    return
  }

  @new_lines += 1
  if line.refund() is none { @paid += line.moved() } else { @refunded += line.moved() }
}
