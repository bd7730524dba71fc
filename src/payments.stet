// Routes that explain what the service makes of a payment.
import server/http { SignedIn }
import server/verbs { Verbs }
import ./decisions

pub fn add_routes(edit router: http.Router<Text>) {
  router.read("GET /decision-table", (_: SignedIn<Text>) => decisions.whole_table())
}
