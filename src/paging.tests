import keys
import server/scenarios
import ./scene { admin, with_match }

with scenarios
with keys.Keys, KeyChecks = scene.test_keys()

test "every list takes a limit of 1 to 100, and refuses a cursor that isn't one" {
  with_match((cleo, _, _) => {
    in_notebook = ["/entries", "/people", "/holds", "/handovers"].map(list => cleo.path(list))
    for path in in_notebook + ["/notebooks", "/closing"] { expect_paged(cleo.person.client, path) }
    for path in ["/accounts", "/accounts/{cleo.person.id}/notebooks"] {
      expect_paged(admin(), path)
    }
  })
}

fn expect_paged(client: scenarios.TestClient, path: Str) {
  queries = ["limit=0", "limit=101", "after=x", "limit=1", "limit=100"]
  expect (path, queries.map(query => client.get("{path}?{query}").status()))
    == (path, [400, 400, 400, 200, 200])
}
