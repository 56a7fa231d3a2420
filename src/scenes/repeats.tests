// Writes that are sent again with the same idempotency key.
import json
import server/scenarios {
  Call, Reply, StoredRow, TestClient, count_files_containing, kill, start, stored_rows, wait,
}
import ./commute { Commute, closed_commute, early_from_a, one_seat_each, open_commute }
import ./sample_plans { line_plan, town_plan }
import ./steps {
  SentTrip, book, close, closed_plan, counts, give_home, post_plan, refusal_of, set_trips, sign_up,
  with_key, with_server,
}

test "a plan is saved once for each idempotency key, and survives a crash" with scenarios {
  with_server(() => {
    pat = sign_up("pat")
    for _ in 0..2 {
      expect post_plan(with_key(pat, "k"), town_plan).status() == 201
    }

    kill()
    start([])
    expect pat.get("/plans").int_at("plans.size") == 1
  })
}

// ## Bookings

fn expect_first_reply(ann: TestClient, id: Str) {
  reply = book(with_key(ann, "first"), id, "early")
  expect reply.status() == 200 and reply.json_at("") == early_from_a
}

fn expect_refused_afresh(ann: TestClient, id: Str, status: Int, code: Str) {
  for client in [ann, with_key(ann, "new")] {
    expect refusal_of(book(client, id, "early")) == (status, code)
  }
}

test "a booking's repeat gets the first reply, whatever has become of the home or the plan"
    with scenarios {
  with_server(() => {
    Commute { id, pat, ann, .. } = closed_commute()
    expect set_trips(pat, id, one_seat_each).status() == 200
    expect_first_reply(ann, id)

    expect ann.delete("/plans/{id}/home").status() == 204
    expect_first_reply(ann, id)
    expect_refused_afresh(ann, id, 404, "not_found")
    expect refusal_of(book(with_key(ann, "first"), id, "late")) == (409, "key_reused")
    expect counts(pat, id) == [(0, 0), (0, 0)]

    expect give_home(ann, id, "a", 399).status() == 204
    for is_restarted in [false, true] {
      if is_restarted {
        kill()
        start([])
      }

      expect_first_reply(ann, id)
      expect_refused_afresh(ann, id, 409, "not_served")
      expect counts(pat, id) == [(0, 0), (0, 0)]
    }

    expect pat.delete(each("/plans/{id}", "/me")).status() == 204
    wait(23h + 59m)
    expect_first_reply(ann, id)
    expect_refused_afresh(ann, id, 404, "not_found")

    wait(2m)
    expect book(with_key(ann, "first"), id, "early").status() == 404
  })
}

test "a refused booking doesn't use up its key, and each member's keys are their own"
    with scenarios {
  with_server(() => {
    Commute { id, pat, ann, bo, .. } = closed_commute()
    expect refusal_of(book(with_key(ann, "first"), id, "early")) == (400, "unknown_trip")

    expect set_trips(pat, id, one_seat_each).status() == 200
    expect_first_reply(ann, id)
    expect book(with_key(bo, "first"), id, "early").json_at("")
      == `{"waiting":{"trip":"early","place":1}}`
  })
}

// The plan goes at once, so after that only the kept reply has the trip's name.
test "the reply that's kept for repeats is out of the data folder within two days" with scenarios {
  with_server(() => {
    Commute { id, pat, ann, .. } = closed_commute()
    expect set_trips(pat, id, [("the dawn run", "08:00", 1)]).status() == 200
    wait(each(0h, 3h, 7h))
    expect book(with_key(ann, "first"), id, "the dawn run").status() == 200
    expect pat.delete("/plans/{id}").status() == 204

    wait(23h)
    expect count_files_containing("the dawn run") > 0
    wait(25h)
    expect count_files_containing("the dawn run") == 0
  })
}

// ## Any write

// Every route that writes under /plans.
type Write = create | close | delete | timetable | home(is_served: Bool) | withdraw | book | cancel

type Writes = List<Write> where it.size <= 8

fn Commute.request(self, write: Write, key: Str) -> Call {
  (pat, ann, plan) = (with_key(@pat, key), with_key(@ann, key), "/plans/{@id}")
  match write {
    :create => pat.new_request("POST", "/plans", json.encode(line_plan))
    :close => pat.new_request("POST", "{plan}/close", "")
    :delete => pat.new_request("DELETE", plan, "")
    :timetable => {
      trips = [SentTrip { name: "early", arrive: "08:00", seats: 1 }]
      pat.new_request("PUT", "{plan}/timetable", json.object().put("trips", trips).finish())
    }
    :home(is_served) => {
      home = json.object().put("corner", "a").put("avoid_stairs", false)
      limit = if is_served { 400 } else { 399 }
      ann.new_request("PUT", "{plan}/home", home.put("max_walk_seconds", limit).finish())
    }
    :withdraw => ann.new_request("DELETE", "{plan}/home", "")
    :book => ann.new_request("PUT", "{plan}/booking", `{"trip":"early"}`)
    :cancel => ann.new_request("DELETE", "{plan}/booking", "")
  }
}

fn plan_rows() -> List<StoredRow> {
  tables = ["plans", "homes", "seating.timetables", "seating.seats", "seating.waits"]
  tables.flat_map(name => stored_rows(name))
}

test "any write's repeat gets the first reply and changes nothing, whatever came between" (
  writes: Writes,
) with scenarios {
  with_server(() => {
    commute = open_commute()
    opening: List<Write> = [:create, :close, :timetable, :book]
    var accepted = List<(Call, Reply)>()
    for i, write in opening + writes {
      request = commute.request(write, "key{i}")
      reply = request.send()
      if i < opening.size { expect reply.status() < 300 }
      if reply.status() < 300 { accepted.push((request, reply)) }
      if reply.status() == 202 { _ = closed_plan(commute.pat, commute.id) }

      rows = plan_rows()
      for (earlier, first) in accepted {
        repeat = earlier.send()
        expect repeat.status() == first.status() and repeat.body == first.body
      }

      expect plan_rows() == rows
    }
  })
}
