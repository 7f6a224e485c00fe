import keys
import server/scenarios { anonymous }
import ./helpers { is_conflict, named, operator, sign_up, test_keys, with_server }

with scenarios
with Keys, keys.KeyChecks = test_keys()

test "only the operator hands out tokens, and a new token ends the last one" {
  with_server(() => {
    ann = sign_up("ann")
    expect anonymous().post("/accounts", named("bo")).status() == 401
    expect ann.post("/accounts", named("bo")).status() == 403
    expect ann.post("/accounts/ann/token", "").status() == 403
    expect operator().post("/accounts/bo/token", "").status() == 404
    expect operator().post("/accounts/ann/token", "").status() == 201
    expect ann.post("/accounts/ann/token", "").status() == 401
  })
}

test "an account can't take another's name, or the operator's" {
  with_server(() => {
    _ = sign_up("ann")
    expect is_conflict(operator().post("/accounts", named("ann")), "name_taken")
    for name in ["@operator", "Ann", "", "a".repeat(65)] {
      expect operator().post("/accounts", named(name)).status() == 400
    }
  })
}
