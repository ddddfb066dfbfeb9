// Recomputes every case each morning, as losses come into effect. Each case has its own time and
// transaction, so one that fails holds up no other, and a missed morning is made up at the start.
import server/db { Tx }
import ./access
import ./case_store
import ./office

pub fn run() { access.recompute_times().when_due(recompute) }

fn recompute(_: Text, edit tx: Tx, key: Str) {
  id = key.to_int() else panic("an inmate's key is a bigint")
  _ = case_store.recompute(edit tx, access.scope_for_jobs(), id)
}

// After NOTICE_DAYS has changed, cases are recomputed now, and don't wait for the morning.
pub fn apply_notice_days() {
  db.transaction(tx => {
    tx.execute("""
      update {access.scope_for_jobs().inmates()} set recompute_at = now()
      where status = 'in_custody' and notice_days is distinct from {office.notice_days()}
      """)
  })
}
