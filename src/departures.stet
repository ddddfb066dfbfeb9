// Clerks record that a person has been released, or handed to the agency that holds them.
import error
import server/db { Tx }
import server/http
import server/verbs { Verbs }
import ./access { Clerk }
import ./case_store
import ./custody { Departure, Refusal }
import ./refusals

pub fn add_routes(edit router: http.Router<Text>) {
  router.change("POST /inmates/:id/release", release)
  router.change("POST /inmates/:id/transfer", transfer)
}

fn release(clerk: Clerk, edit tx: Tx, id: Int) { depart(clerk, edit tx, id, :released) }

fn transfer(clerk: Clerk, edit tx: Tx, id: Int) { depart(clerk, edit tx, id, :transferred) }

fn depart(clerk: Clerk, edit tx: Tx, id: Int, how: Departure) {
  scope = clerk.scope()
  case_store.change(edit tx, scope, id, same => {
    // A loss of credit may have come into effect since the last recomputation.
    case = case_store.recompute(edit same, scope, id)
    if case.custody.refusal(how, case.today) is some(refusal) { fail error_for(refusal) }
    same.must_change("""
      update {scope.inmates()}
      set status = {how}, left_on = {case.today}, left_by = {clerk.account.id}, recompute_at = null
      where id = {id}
      """)
  })
}

fn error_for(refusal: Refusal) -> error.Error {
  match refusal {
    :held => refusals.held()
    :not_held => refusals.not_held()
    :not_due => refusals.not_due()
  }
}
