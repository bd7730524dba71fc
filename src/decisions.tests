import ./lines { Line }
import ./samples { bank, log, network }

fn verdict_on(arrived: [Line], is_complete: Bool = true, may_wait: Bool = false) -> Verdict {
  var records = Records.new()
  for line in arrived { _ = records.add(1, line) }
  verdict(records, is_complete, may_wait)
}

test "each row of the table, for a complete cycle" {
  // The columns are the network's line and then the bank's: settled, declined or none.
  //                     ss sd s- ds dd d- -s -d --
  (status, may_wait, row) = each<(lines.LogStatus?, Bool, Str)>(
    (:succeeded, false, "ok ?? .. ?? ?? ?? .. ?? ??"),
    (:timed_out, false, "CO ?? .. ?? RE RE .. RE RE"),
    (:failed, false, "RE ?? .. ?? no no .. no no"),
    (none, false, "?? ?? ?? ?? no no ?? no no"),
    (:succeeded, true, "ok ?? .. ?? ?? ?? .. ?? .."),
    (:timed_out, true, "CO ?? .. ?? RE RE .. RE .."),
    (:failed, true, "RE ?? .. ?? no no .. no no"),
  )
  filed: List<lines.FileStatus?> = [:settled, :declined, none]
  for column, expected in row.words().list() {
    arrived = [
      status.map(each_status => log(each_status)),
      filed[column / 3].map(each_status => network(each_status)),
      filed[column % 3].map(each_status => bank(each_status)),
    ].filter_map(line => line)
    expect expected == match verdict_on(arrived, may_wait: may_wait) {
      :matched => "ok"
      :nothing_moved => "no"
      :confirm => "CO"
      :reverse => "RE"
      :wait_for_settlement => ".."
      :review => "??"
      :wait_for_batches => "never"
    }
  }
}

// Before the last batch.
expect verdict_on([log(:timed_out)], false) == :wait_for_batches

expect verdict_on([log(:timed_out), network(:declined), bank(:declined)], false)
  == :wait_for_batches

expect verdict_on([log(:timed_out), network(:settled), bank(:settled)], false) == :confirm

// Two declines tell one story, but a second charge or a change of mind needs a person.
expect verdict_on([log(:timed_out), bank(:declined), bank(:declined, id: "2")]) == :reverse

test "an odd line sends a payment that would have been confirmed to review" {
  odd = each(bank(:settled, id: "2"), network(:declined), log(:succeeded), log(:timed_out, 999))
  expect verdict_on([log(:timed_out), network(:settled), bank(:settled), odd]) == :review
}

expect verdict_on([log(:timed_out), network(:settled), bank(:settled, 999)]) == :review
expect verdict_on([log(:succeeded), network(:settled, 999), bank(:settled, 999)]) == :review
