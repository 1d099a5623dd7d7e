// A night's twilights, and reading the logbook back a page at a time.
import server/scenarios { TestClient, start, wait }
import ../main { with_server }
import ../samples { jan }
import ./steps {
  RuleBody, add_instrument, column, expose, in_january, january_night, log_change, log_in, observe,
  open_observatory, tonight, utc,
}

with scenarios

test "a night's twilights are those of the site" {
  with_server(() => {
    admin = log_in("admin")
    night = admin.get("/nights/2027-03-01")
    expect night.text_at("from") == "2027-03-01T16:00:00.000Z"
    expect night.text_at("dusk.from") == "2027-03-01T23:12:00.000Z"
    expect night.text_at("dawn.until") == "2027-03-02T10:37:00.000Z"
    for bad in ["2027-02-30", "9999-12-31"] { expect admin.get("/nights/{bad}").status() == 404 }
  })
}

test "the site can be moved to Santiago" {
  with_server(() => {
    start(["LATITUDE=-33.45", "LONGITUDE=-70.67"])
    expect log_in("admin").get("/nights/2027-03-01").text_at("dusk.from")
      == "2027-03-01T23:19:00.000Z"
  })
}

test "a night's observations come in order of time, a page at a time" {
  with_server(() => {
    operator = open_observatory()
    wait(8h)
    for (name, clock) in [("a", "15:59"), ("b", "03:00"), ("next-night", "16:00")] {
      expect observe(operator, name, utc(clock)).status() == 201
    }

    first = operator.get("{tonight}/observations?limit=1")
    expect first.text_at("observations.0.name") == "b"
    rest = operator.get("{tonight}/observations?cursor={first.text_at("next")}")
    expect rest.int_at("observations.size") == 1 and rest.text_at("observations.0.name") == "a"
  })
}

test "a page has 200 rows, unless its limit is from 1 to 200" {
  in_january(() => {
    operator = open_observatory()
    names = List.filled_by(201, i => "o{i.zero_pad(3)}")
    for name in names {
      expect observe(operator, name, jan(7, "07:00")).status() == 201
    }

    path = "{january_night}/observations"
    for query in ["", "?limit=200"] {
      first = operator.get("{path}{query}")
      expect column(first, "observations", "name") == names[..200]
      rest = operator.get("{path}?cursor={first.text_at("next")}")
      expect column(rest, "observations", "name") == names[200..]
        and not rest.body.contains(`"next":`)
    }

    for limit in [0, 201] { expect operator.get("{path}?limit={limit}").status() == 400 }
  })
}

test "a list starts from its beginning on a cursor from another night or instrument" {
  with_server(() => {
    admin = log_in("admin")
    for instrument in ["A", "B"] {
      add_instrument("bias", RuleBody {}, instrument)
      for (name, at) in [("a", jan(6, "03:00")), ("b", jan(7, "03:00")), ("c", jan(7, "04:00"))] {
        expect observe(admin, name, at, Map(), instrument: instrument).status() == 201
        expect expose(admin, name, at, Map(), instrument: instrument).status() == 201
      }
    }

    for list in ["observations", "exposures"] {
      for (from, night, names) in [
        ("A", "2027-01-06", "c"),
        ("A", "2027-01-05", "a"),
        ("B", "2027-01-06", "bc"),
      ] {
        next = admin.get("/instruments/{from}/nights/2027-01-06/{list}?limit=1").text_at("next")
        page = admin.get("/instruments/A/nights/{night}/{list}?cursor={next}")
        expect column(page, list, "name").join("") == names
      }
    }
  })
}

// Follows `next` from a cursor, a row at a time. Returns the rows, and each `next` that it got.
fn follow(client: TestClient, path: Str, cursor: Str) -> (List<Text>, List<Text>) {
  list = path.cut_last('/').1 else panic("a path has a slash")
  var rows = List<Text>(), cursors = List<Text>()
  loop {
    page = client.get("{path}?limit=1&cursor={cursors.last() else cursor}")
    rows.extend(column(page, list, if list == "changes" { "id" } else { "name" }))
    if not page.body.contains(`"next":`) { return (rows, cursors) }
    cursors.push(page.text_at("next"))
  }
}

test "following `next` gives all of any list, from any other list's cursor or a damaged one" {
  with_server(() => {
    admin = log_in("admin")
    var paths = List<Text>()

    // One name begins with the other, and has a character that a query reads as a space.
    for instrument in ["A", "A+"] {
      add_instrument("bias", RuleBody {}, instrument)
      paths.push("/instruments/{instrument}/changes")
      for day in [5, 6] {
        for list in ["observations", "exposures"] {
          paths.push("/instruments/{instrument}/nights/2027-01-0{day}/{list}")
        }

        for i, at in [jan(day, "16:00"), jan(day, "16:00"), jan(day + 1, "15:59")] {
          expect observe(admin, "{day}-{i}", at, Map(), instrument: instrument).status() == 201
          expect expose(admin, "{day}-{i}", at, Map(), instrument: instrument).status() == 201
          expect log_change(admin, at, instrument).status() == 201
        }
      }
    }

    walks = paths.map(path => follow(admin, path, ""))
    for i, path in paths {
      (rows, own) = walks[i]
      expect Set.of(rows).size == rows.size == if path.ends_with("changes") { 6 } else { 3 }
      others = (walks[..i] + walks[i + 1..]).flat_map(((_, cursors)) => cursors)
      for cursor in others + [own[0][1..], own[0][..own[0].size - 1], "x"] {
        expect follow(admin, path, cursor).0 == rows
      }
    }
  })
}
