// Entering varieties, their classes, and the links between those.
import server/scenarios { anonymous }
import /src/main { with_server }
import ./helpers/requests { add_account, add_class, add_variety, admin, is_saved, take_names }
import ./helpers/samples { add_nouns, cusco_wasi }

with scenarios

test "a senior enters a variety, and can describe it again" {
  with_server(() => {
    (rosa, ana) = (add_account("rosa", "senior"), add_account("ana", "interpreter"))
    expect anonymous().put("/varieties/cusco", `{"description":"Cusco"}`).status() == 401
    expect ana.put("/varieties/cusco", `{"description":"Cusco"}`).status() == 403
    expect rosa.put("/varieties/cusco", `{"description":"Cusco"}`).status() == 204
    expect rosa.put("/varieties/cusco", `{"description":"Cusco-Collao"}`).status() == 204
    expect rosa.put("/varieties/cusco", `{"description":" "}`).status() == 400
    expect rosa.put("/varieties/Cusco", `{"description":"Cusco"}`).status() == 404
    expect ana.get("/varieties").json_at("items")
      == `[{"name":"cusco","description":"Cusco-Collao"}]`
  })
}

test "a link joins two classes of one variety" {
  with_server(() => {
    for variety in ["cusco", "ancash"] { add_variety(variety) }
    add_class("cusco", "noun")
    add_class("cusco", "case", after: ["noun", "noun"])
    add_class("ancash", "plural", may_end_word: false)

    expect admin().put("/varieties/cusco/links/noun/plural", "").status() == 404
    expect admin().put("/varieties/puno/classes/noun", `{"may_end_word":true}`).status() == 404
    expect admin().get("/varieties/cusco/links").json_at("items")
      == `[{"variety":"cusco","class":"noun","next_class":"case"}]`
    expect admin().get("/varieties/ancash/links").int_at("items.size") == 0
    expect admin().get("/varieties/ancash/classes").json_at("items")
      == `[{"variety":"ancash","name":"plural","may_end_word":false,"takes_names":false}]`
    expect admin().get("/varieties/puno/classes").status() == 404
  })
}

test "a class takes names only while a senior says so" {
  with_server(() => {
    add_nouns("cusco")
    take_names("cusco", "noun")
    ana = add_account("ana", "interpreter")
    expect ana.put("/varieties/cusco/classes/noun", `{"may_end_word":true}`).status() == 403
    expect ana.get("/varieties/cusco/classes").json_at("items.0.takes_names") == "true"

    add_class("cusco", "noun")  // This leaves the field out.
    expect ana.get("/varieties/cusco/classes").json_at("items.0.takes_names") == "false"
  })
}

test "a variety or a class can be removed only once nothing names it" {
  with_server(() => {
    add_variety("cusco")
    add_class("cusco", "noun", after: ["noun"])
    expect admin().delete("/varieties/cusco").status() == 409
    expect admin().delete("/varieties/cusco/classes/noun").status() == 409

    for path in ["/links/noun/noun", "/classes/noun", ""] {
      expect admin().delete("/varieties/cusco{path}").status() == 204
      expect admin().delete("/varieties/cusco{path}").status() == 404
    }
  })
}

// The routes check these first, so this goes around them.
test "the database refuses a rule that names another variety's class" {
  with_server(() => {
    add_nouns("cusco")
    add_class("cusco", "case")
    add_variety("ancash")
    add_class("ancash", "plural")
    for (class, is_own) in [("plural", false), ("case", true)] {
      expect is_saved("insert into link values ('cusco', 'noun', {class})") == is_own
      expect is_saved("insert into link values ('cusco', {class}, 'noun')") == is_own
      expect is_saved("update piece set class = {class}") == is_own
      expect is_saved(
        "insert into spelling_change values ('cusco', {cusco_wasi}, 0, 'was', array[]::text[], {class}, false, 'Short')"
      ) == is_own
    }

    expect not is_saved("update spelling_change set variety = 'ancash', before_class = 'plural'")
  })
}
