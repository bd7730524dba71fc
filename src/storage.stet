// Reads dossiers from the database, and saves what has changed in them.
import sql { Row }
import server/db { Tx }
import ./dossiers { Dossier }
import ./lines { FileLine, Line, LogLine, Reference, Source }

// By their payments' references.
pub type Dossiers = Map<Reference, Dossier>

data LogRow is Row { cycle: Int, batch: Int, line: LogLine }
data FileRow is Row { cycle: Int, source: Source, batch: Int, line: FileLine }

// Leaves out a payment that no line has named.
pub fn load(edit tx: Tx, payments: [Reference]) -> Dossiers {
  var found: Dossiers = Map()
  for row in tx.all<LogRow>(
    "select * from log_line where payment = any({payments}) order by arrival"
  ) {
    _ = found.get_or_insert(row.line.payment, Dossier {}).add(row.cycle, :log(row.line))
  }

  for row in tx.all<FileRow>(
    "select * from file_line where payment = any({payments}) order by arrival"
  ) {
    line: Line = if row.source is :network { :network(row.line) } else { :bank(row.line) }
    _ = found.get_or_insert(row.line.payment, Dossier {}).add(row.cycle, line)
  }

  found
}

pub fn save_lines(edit tx: Tx, cycle: Int, batch: Int, added: [Line]) {
  var log_rows = List<LogRow>(), file_rows = List<FileRow>()
  for each_line in added {
    match each_line {
      :log(line) => log_rows.push(LogRow { cycle, batch, line })
      :network(line) => file_rows.push(FileRow { cycle, source: :network, batch, line })
      :bank(line) => file_rows.push(FileRow { cycle, source: :bank, batch, line })
    }
  }

  _ = tx.insert_all_into("log_line", log_rows)
  _ = tx.insert_all_into("file_line", file_rows)
}
