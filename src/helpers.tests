import keys
import server/scenarios
import ./shop { owner, with_server }

with scenarios, Keys, keys.KeyChecks = shop.secrets()

test "only the owner manages helpers" {
  with_server(() => {
    raju = shop.add_helper("Raju")
    expect owner().get("/helpers").json_at("items") == `[{"id":1,"name":"Raju"}]`
    expect raju.get("/helpers").status() == 403
    expect raju.post("/helpers", `{"name":"A friend"}`).status() == 403
    expect raju.post("/helpers/1/token", "").status() == 403
    expect owner().post("/helpers/2/token", "").status() == 404
  })
}

test "a token stops working when it's replaced or revoked" {
  with_server(() => {
    first = shop.add_helper("Raju")
    second = shop.with_token("Raju", owner().post("/helpers/1/token", "").text_at("token"))
    expect first.get("/helpers").status() == 401
    expect second.get("/helpers").status() == 403

    expect owner().delete("/helpers/1/token").status() == 204
    expect second.get("/helpers").status() == 401
  })
}
