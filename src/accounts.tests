import server/scenarios { anonymous }
import ./helpers { account_json, add_staff, admin, with_server, with_token }

with scenarios

test "only a known token signs in" {
  with_server(() => {
    expect admin().get("/me").text_at("role") == "admin"
    expect anonymous().get("/me").status() == 401
    expect with_token("eve", "a-token-that-nobody-was-given").get("/me").status() == 401
  })
}

test "only admins manage accounts" {
  with_server(() => {
    ann = add_staff("ann", each("viewer", "clerk"), ["C"])
    expect ann.get("/me").json_at("units") == `["C"]`
    expect ann.get("/accounts").status() == 403
    expect ann.post("/accounts", account_json("eve", "admin", [])).status() == 403
    expect ann.put("/accounts/2", account_json("ann", "admin", [])).status() == 403
    expect ann.post("/accounts/2/token", "").status() == 403
    expect ann.delete("/accounts/2/token").status() == 403
    expect admin().get("/accounts").int_at("items.size") == 2
  })
}

test "a new token ends the last one, and so does revoking it" {
  with_server(() => {
    ann = add_staff("ann", "clerk", ["C"])
    renewed = with_token("ann", admin().post("/accounts/2/token", "").text_at("token"))
    expect ann.get("/me").status() == 401 and renewed.get("/me").status() == 200
    expect admin().delete("/accounts/2/token").status() == 204
    expect renewed.get("/me").status() == 401
  })
}

test "making a token twice with one Idempotency-Key gives two, and only the second works" {
  with_server(() => {
    _ = add_staff("ann", "clerk", ["C"])
    keyed = admin().with_header("idempotency-key", "one")
    tokens = List.filled_by(2, _ => keyed.post("/accounts/2/token", "").text_at("token"))
    expect tokens.map(token => with_token("ann", token).get("/me").status()) == [401, 200]
  })
}

test "an admin can be demoted, apart from the first" {
  with_server(() => {
    ann = add_staff("ann", "admin", [])
    expect ann.put("/accounts/1", account_json("admin", "viewer", [])).status() == 409
    expect ann.post("/accounts/1/token", "").status() == 409
    expect admin().put("/accounts/2", account_json("ann", "viewer", [])).status() == 204
    expect ann.get("/accounts").status() == 403
  })
}

test "a name or a unit that isn't one tidy line is refused" {
  with_server(() => {
    for name in ["", " ", "ann\nbo", "a".repeat(201)] {
      expect admin().post("/accounts", account_json(name, "clerk", [])).status() == 400
    }

    expect admin().post("/accounts", account_json("ann", "clerk", ["C "])).status() == 400
  })
}
