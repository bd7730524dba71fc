// A dossier is all that's known about one payment and its refunds. Nothing here reads or saves.
import ./lines { Line, Novelty, Records, Reference }

// The payment itself, or one of its refunds.
pub data Item { records: Records = Records.new() }

pub data Dossier { payment: Item = Item {}, refunds: Map<Reference, Item> = Map() }

pub fn Dossier.add(edit self, cycle: Int, line: Line) -> Novelty {
  refund = line.refund() else return @payment.records.add(cycle, line)
  @refunds.get_or_insert(refund, Item {}).records.add(cycle, line)
}
