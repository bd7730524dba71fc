// Matches a payment company's log with the network's and the bank's settlement files. Any number of
// copies can share the database. NOTES.md lists the rules that must always hold, and README.md says
// what checks each of them.

import cores
import keys
import settings
import system
import server/config
import server/db { Db, Tx }
import server/http
import ./access { Role }
import ./accounts
import ./adjustments
import ./batches
import ./calendars { Calendar }
import ./cycles
import ./database
import ./dossiers { Dossier }
import ./loads { Loaded }
import ./open_items
import ./payments
import ./plans
import ./queues
import ./storage
import ./waiting

// What a change saves is worked out from what it read, so it waits its turn before it reads.
claim before storage.load(_, _) inside db.change { access.take_turn returned _ }
claim before storage.reconcile(_, _, _) inside db.change { access.take_turn returned _ }

// Nothing is written out of turn, except by the admin's routes for accounts.
claim before Db.write() inside db.change {
  access.take_turn returned _ or access.accounts_for_admin called
}

// A handler has read nothing when it asks for its turn. A new one has to be added to this list.
claim before access.take_turn(_) inside cycles.plan_cycle,
    cycles.approve_plan,
    cycles.close_cycle,
    batches.load_batch,
    adjustments.propose,
    adjustments.approve,
    adjustments.reject,
    storage.renew_blockers {
  Tx.one never called
    and Tx.all never called
    and Tx.all_up_to_bytes never called
    and Tx.raw_rows never called
    and Tx.find never called
    and Tx.page never called
}

// Whichever route saves a payment, its row keeps the outcome that was just read, and its refunds
// fit it and never fall.
claim before storage.save_ledgers(_, saved, refunds) inside db.change {
  last storage.load_ledgers returned stored
    and (every row in saved { row.may_replace(stored) })
    and (every row in refunds { row.may_replace(stored) })
}

// Nothing else writes those two tables.
claim never uses database.payments_to_save except [storage.save_ledgers]
claim never uses database.refunds_to_save except [storage.save_ledgers]

// An adjustment is saved as approved only once its dossier has accepted that approver.
claim before adjustments.save_answer(_, id, state, approver, _) inside db.change {
  if state is :approved {
    last Loaded.approve(_, _, adjustment, account, _) returned _
      and adjustment.id == id
      and account == approver.id
  }
}

// Only that route approves anything, and it has a claim of its own.
claim never uses Loaded.approve except [adjustments.approve]

// Approvals and the table's proposals go by the missing batches and windows that were last read.
claim before Loaded.approve(_, _, _, _, calendar) inside db.change { is_current(calendar) }
claim before Dossier.new_proposal(_, calendar) inside db.change { is_current(calendar) }
claim before open_items.replace_for(_, _, calendar) inside db.change { is_current(calendar) }

spec fn is_current(calendar: Calendar) -> Bool {
  last plans.calendar returned found and identical(found, calendar)
}

// A count or a window falls only to what was asked for, and only if someone else has approved that.
claim before cycles.save_plan(_, saved) inside db.change {
  last plans.look_up(_, number) returned found
    and number == saved.number
    and if found is some(cycle) and saved.plan.lowers(cycle.plan) {
      cycle.proposed_plan?.value == saved.plan
        and saved.approved_by is some(approver)
        and approver != cycle.planned_by
    }
}

// A cycle is closed only after it was found to have all of its batches, and no blocker, and what
// it has in transit has been carried forward.
claim before cycles.mark_closed(_, number, carried, _) inside db.change {
  last plans.find(_, number) returned cycle
    and cycle.is_complete()
    and last cycles.count_blockers(_, counted) returned counts
    and counted.number == cycle.number
    and counts.is_empty()
    and last cycles.carry_forward(_, emptied) returned totals
    and emptied.number == cycle.number
    and totals == carried
}

fn add_routes(edit router: http.Router<Text>) {
  accounts.add_routes(edit router)
  cycles.add_routes(edit router)
  batches.add_routes(edit router)
  payments.add_routes(edit router)
  adjustments.add_routes(edit router)
  waiting.add_routes(edit router)
  router.health("/healthz", () => true)
}

// HOSTS lists the names that the server answers to, and DATABASE_URL names the database.
pub fn main() {
  system.private_file_modes()  // so that this machine's other users can't read what it saves
  host = settings.host("HOST") else "127.0.0.1"
  port = settings.port("PORT") else 8080
  admin_token = Keys.get("ADMIN_TOKEN") else fail config.invalid("ADMIN_TOKEN", "it isn't set")
  if not keys.has_min_size(admin_token, 16) {
    fail config.invalid("ADMIN_TOKEN", "it's under 16 bytes, so it could be guessed")
  }

  // A full batch, or a payment with thousands of refunds, can take more than the default CPU time.
  http_config = http.Config { max_body: queues.max_body, cpu: 5s, staff_role: Int(Role.admin) }

  // Check the settings first, since a migration can't be undone.
  http_config.validate(host)

  // Writes take turns (see access.stet), so what a handler has read is still true when it commits.
  var opened =
    db.open_from_settings(db.all_read_committed(), plain: db.plain_of<database.Migrations>)
  opened.idle_transaction_timeout = 30s  // It has to outlast that CPU time.
  opened.migrate<database.Migrations>()
  with Db = opened { storage.catch_up_with_rules() }

  // Up to four cores serve requests. They share what's created above, and the database's
  // connections.
  cores.each(config.core_count(port), _ => {
    with Db = opened {
      http.serve(
        host,
        port,
        http_config,
        request => access.sign_in(request, admin_token),
        http.json_errors,
        add_routes,
        order: queues.ChangesWait {},
      )
    }
  })
}
