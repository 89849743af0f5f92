import keys
import server/scenarios { anonymous }
import ./shop { owner, with_server }

with scenarios, Keys, keys.KeyChecks = shop.secrets()

test "the owner adds a product, and a stranger can't" {
  with_server(() => {
    body = `{"name":"Shampoo"}`
    expect anonymous().post("/products", body).status() == 401
    expect shop.with_token("thief", "a guess").post("/products", body).status() == 401
    expect owner().post("/products", `{"name":" "}`).status() == 400
    expect owner().post("/products", body).body == `{"id":1,"name":"Shampoo"}`
  })
}
