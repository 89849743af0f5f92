import keys
import unicode
import server/scenarios { anonymous }
import ./books
import ./shop { names_with, owner, with_server }

with scenarios, Keys, keys.KeyChecks = shop.secrets()

test "the owner adds a product, and a stranger can't" {
  with_server(() => {
    body = `{"name":"Shampoo"}`
    expect anonymous().post("/products", body).status() == 401
    expect shop.with_token("thief", "a guess").post("/products", body).status() == 401
    expect owner().post("/products", `{"name":" "}`).status() == 400
    expect owner().post("/products", body).body
      == `{"id":1,"name":"Shampoo","is_counter_entry":false}`
  })
}

test "a helper finds a product by part of its name, and only the owner corrects it" {
  with_server(() => {
    raju = shop.add_helper("Raju")
    (shampoo, _) = (shop.add_product("Clinic Shampo"), shop.add_product("100% Atta"))
    expect raju.get("/products").int_at("items.size") == 2
    expect raju.get("/products?name=SHAMP").json_at("items")
      == `[{"id":1,"name":"Clinic Shampo","is_counter_entry":false}]`
    expect raju.get("/products?name=%25").json_at("items")
      == `[{"id":2,"name":"100% Atta","is_counter_entry":false}]`

    expect raju.put("/products/{shampoo}", `{"name":"Soap"}`).status() == 403
    expect owner().put("/products/{shampoo}", `{"name":"शॅम्पू"}`).status() == 200
    expect raju.get("/products/{shampoo}").text_at("name") == "शॅम्पू"
  })
}

test "a product is deleted with its packs" {
  with_server(() => {
    shampoo = shop.add_product("Shampoo")
    strip = shop.add_pack(shampoo, 12)
    expect owner().delete("/products/{shampoo}").status() == 204
    expect owner().get("/products/{shampoo}").status() == 404
    expect owner().delete("/packs/{strip}").status() == 404
  })
}

// ## Unicode's spellings

test "a search finds entries too, in any case, and needs a mark only if it has one" {
  books.with_three_entries((_, _, _) => {
    for name in ["Nescafe", "Nescaf\u{e9}"] { _ = shop.add_product(name) }
    _ = shop.add_entry("444", 20, name: "cafe\u{301} sachet")

    expect names_with("CAF\u{c9}") == ["Nescaf\u{e9}", "cafe\u{301} sachet"]
    expect owner().get("/products?name=CAF%C3%89").json_at("items.1.is_counter_entry") == "true"
    expect names_with("cafe") == ["Nescafe", "Nescaf\u{e9}", "cafe\u{301} sachet"]
    expect owner().get("/products?name=%20").status() == 400
  })
}

test "every spelling of a letter finds every other, whatever the order of its marks" {
  spellings: List<Text> = [
    "\u{1ec7}",
    "\u{1eb9}\u{302}",
    "\u{ea}\u{323}",
    "e\u{323}\u{302}",
    "e\u{302}\u{323}",
  ]
  with_server(() => {
    for name in spellings { _ = shop.add_product(name) }
    for part in spellings { expect names_with(part) == spellings }
  })
}

test "the longest search is the same in either spelling" {
  (short, long) = each(
    ("\u{e9}", "e\u{301}"),
    ("\u{95b}", "\u{91c}\u{93c}"),
    ("\u{d55c}", "\u{1112}\u{1161}\u{11ab}"),
  )
  with_server(() => {
    _ = shop.add_product(short.repeat(100))
    for letter in [short, long] {
      expect names_with(letter.repeat(100)) == [short.repeat(100)]
      expect owner().get("/products?name={letter.repeat(101).percent_encode()}").status() == 400
    }
  })
}

test "the longest name of any character can be searched for with its marks apart" {
  set_time_limit(2m)
  for code in 0..=0x10ffff {
    letter = "{Char.of(u32(code)) else continue}"
    apart = unicode.nfd(letter)
    if apart != letter and not unicode.trim(letter).is_empty() {
      expect can_search_for(apart.repeat(100))
    }
  }
}

expect not can_search_for(" ") and not can_search_for("e" + "\u{301}".repeat(400))
