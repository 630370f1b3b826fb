// The names of districts, stretches and gates.
import json
import sql
import server/scenarios { Reply }
import ../main { with_saved_rows, with_server }
import ./support/requests { operator, post_district, post_gate }
import ./support/set_ups { add_equal_districts, add_valley, main_canal }

with main

// Sends `name` to each route that takes one. A change is to the first district or stretch.
fn give_name(name: Str) -> Reply {
  body = json.object().put("name", name)
  match each(0..5) {
    0 => post_district(operator(), name, 500_000)
    1 => operator()
      .post("/stretches", body.put("travel_hours", 1).put("seepage_percent", 1).finish())
    2 => post_gate(name, 1, main_canal)
    3 => operator().patch("/districts/1", body.finish())
    else => operator().patch("/stretches/1", body.finish())
  }
}

test "a stray space doesn't make a second district, stretch or gate" {
  with_server(() => {
    _ = add_valley()
    expect give_name(each(" ", "North ", " East")).status() == 400
    expect post_district(operator(), "North Fork", 500_000).status() == 201
  })
}

// A letter, or one of Unicode's kinds of white space.
table Mark       | shown: Str | is_space: Bool {
  letter         | "N"        | false
  accented       | "à"        | false
  space          | " "        | true
  tab            | "\t"       | true
  new_line       | "\n"       | true
  no_break_space | "\u{a0}"   | true
  wide_space     | "\u{3000}" | true
}

type Marks = List<Mark> where 1 <= it.size <= 4

test "a name is refused just if it begins or ends with white space" (marks: Marks) {
  with_server(() => {
    _ = add_equal_districts()
    reply = give_name(marks.map(mark => mark.shown).join(""))
    if marks[0].is_space or marks[marks.size - 1].is_space {
      expect reply.status() == 400 and reply.text_at("field") == "name"
    } else {
      expect reply.status() is 200 | 201
    }
  })
}

test "a name that was saved with a stray space is shown, and doesn't prevent other changes" {
  old_rows: Sql = """
    insert into district (name, space) values ('North ', 6000);
    insert into stretch values (1, ' ', null, 6, 10);
    insert into gate values (1, ' Orchard', 1, 1)
    """

  with_saved_rows([old_rows], () => {
    expect operator().get("/gates").text_at("items.0.name") == " Orchard"
    expect operator().patch("/stretches/1", `{"travel_hours":7}`).text_at("name") == " "
    for body in [`{"space":7}`, `{"name":"North ","space":8}`] {
      expect operator().patch("/districts/1", body).text_at("name") == "North "
    }

    expect operator().patch("/districts/1", `{"name":" North"}`).status() == 400
    expect operator().patch("/districts/1", `{"name":"North"}`).status() == 200
  })
}
