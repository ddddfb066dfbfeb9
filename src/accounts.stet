// Staff accounts.
import server/db { Tx }
import server/http
import server/verbs { Verbs }
import ./access { Account, Viewer }

pub fn add_routes(edit router: http.Router<Text>) { router.query("GET /me", show_own_account) }

fn show_own_account(viewer: Viewer, edit _tx: Tx) -> Account { viewer.account }
