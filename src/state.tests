// These tests break each rule in `State.rules` on purpose. The routes never do, so nothing else
// would notice if a rule were weakened or removed. The seating's own are broken in seating.tests.
import ./home { Rider }
import ./placement { place_stops }
import ./samples { town }
import ./timetable { ClockTime, Timetable, Trip }

fn plan_by(planner: Str) -> Plan {
  terms = Terms { max_stops: 2, max_route_minutes: 10 }
  Plan { planner, name: "Shuttle", terms, map: Frozen.of(town()) }
}

fn sealed_home(owner: Str, corner: Size = 0) -> Private<Home> {
  Private(owner, Home { corner, max_walk_seconds: 60, avoid_stairs: false })
}

// Pat has the plan "p", and Ann has given it her home.
fn sample_state() -> State {
  var state = State {}
  state.plans.insert("p", plan_by("pat"))
  state.homes.insert(("p", "ann"), sealed_home("ann"))
  state
}

fn is_allowed(before: State, user_id: Str, make_edit: fn(edit State)) -> Bool {
  is_allowed_under(:any_map, before, user_id, make_edit)
}

fn is_allowed_under(
  approval: Approval,
  before: State,
  user_id: Str,
  make_edit: fn(edit State),
) -> Bool {
  var after = copy before, tx = saved_state.fake_tx(user_id, Moment.epoch())
  make_edit(edit after)
  with settings.Given = settings.give(approval) { saved_state.run_rules(before, after, edit tx) }
  tx.broken_rule is none
}

fn State.edit_plan(edit self, change: fn(edit Plan)) { expect @plans.update("p", change) }

test "only its planner can add or remove a plan" {
  user = each("pat", "bo")
  expect is_allowed(sample_state(), user, state => state.remove_plan("p")) == (user == "pat")
  expect is_allowed(sample_state(), user, state => state.plans.insert("q", plan_by("pat")))
    == (user == "pat")
}

test "a new plan's map is approved, and an older plan's needn't be" {
  other = StreetMap { ..town(), possible_stops: [0] }
  for maps in [List<StreetMap>(), [other], [other, town()]] {
    (approval, before) = (Approval.only(maps), sample_state())
    expect (maps.size == 2) == is_allowed_under(approval, before, "pat", state => {
      state.plans.insert("q", plan_by("pat"))
    })

    expect is_allowed_under(approval, before, "pat", state => {
      state.edit_plan(plan => plan.stage = :closing)
    })
  }
}

test "a plan's planner, terms and map never change" {
  before = sample_state()
  expect not is_allowed(before, "pat", state => state.edit_plan(plan => plan.planner = "bo"))
  expect not is_allowed(before, "pat", state => state.edit_plan(plan => plan.terms.max_stops = 3))

  other_map = Frozen.of(StreetMap { ..town(), workplace: 0 })
  expect not is_allowed(before, "pat", state => state.edit_plan(plan => plan.map = other_map))
}

fn closed_with(riders: Size) -> Stage {
  home = Home { corner: 0, max_walk_seconds: 60, avoid_stairs: false }
  :closed(place_stops(town(), plan_by("pat").terms, List.filled(riders, Rider {
    home,
    is_planner: false,
  })))
}

fn state_at(stage: Stage) -> State {
  var state = sample_state()
  state.edit_plan(plan => plan.stage = stage)
  state
}

fn may_move(user_id: Str, from: Stage, to: Stage) -> Bool {
  is_allowed(state_at(from), user_id, state => state.edit_plan(plan => plan.stage = to))
}

test "a plan is closed once, by its planner, and its outcome is final" {
  closed = closed_with(riders: 1)
  expect may_move("pat", :open, :closing) and may_move("", :closing, closed)
  expect not may_move("ann", :open, :closing) and not may_move("pat", :open, closed)
  expect not may_move("pat", :closing, :open)
  expect not may_move(each("pat", ""), closed, each(Stage.open, :closing, closed_with(riders: 3)))
}

test "a home can't be given while its plan is closing, but can always be withdrawn" {
  stage = each(Stage.open, :closing, closed_with(riders: 1))
  before = state_at(stage)
  for rider in ["bo", "ann"] {
    expect is_allowed(before, rider, state => state.homes.put(("p", rider), sealed_home(rider, 1)))
      == (stage is not :closing)
  }

  expect is_allowed(before, "ann", state => state.homes.remove(("p", "ann")))
}

test "only its rider can change a home" {
  (before, user) = (sample_state(), each("ann", "pat", "bo", ""))
  key: HomeKey = ("p", "ann")
  expect is_allowed(before, user, state => state.homes.remove(key)) == (user == "ann")
  expect is_allowed(before, user, state => state.homes.put(key, sealed_home("ann", 1)))
    == (user == "ann")
  expect not is_allowed(before, user, state => state.homes.put(key, sealed_home("pat")))
}

test "no home is kept without its plan" {
  before = sample_state()
  expect not is_allowed(before, "pat", state => state.plans.remove("p"))
  expect not is_allowed(before, "ann", state => state.homes.put(("q", "ann"), sealed_home("ann")))
}

test "a used join code stays used" {
  var before = sample_state()
  before.used_codes.insert("one", ())
  user = each("ann", "")
  expect is_allowed(before, user, state => state.used_codes.insert("another", ()))
  expect not is_allowed(before, user, state => state.used_codes.remove("one"))
}

fn one_trip(seats: Int) -> Timetable {
  Timetable { trips: [Trip { name: "early", arrive: ClockTime { minute: 480 }, seats }], leads: [] }
}

test "only its planner can set a timetable, once the plan is closed" {
  (user, stage) = (each("pat", "ann", ""), each(Stage.open, :closing, closed_with(riders: 3)))
  expect is_allowed(state_at(stage), user, state => state.seating.set_timetable("p", one_trip(1)))
    == (user == "pat" and stage is :closed(_))
}

test "no timetable is kept without its plan" {
  var before = state_at(closed_with(riders: 3))
  before.seating.set_timetable("p", one_trip(1))
  expect is_allowed(before, "pat", state => state.remove_plan("p"))
  expect not is_allowed(before, "pat", state => state.seating.set_timetable("q", one_trip(1)))
  expect not is_allowed(before, "pat", state => {
    state.plans.remove("p")
    state.homes.remove(("p", "ann"))
  })
}

test "no seat or wait is kept without its home" {
  var before = state_at(closed_with(riders: 3))
  before.seating.set_timetable("p", one_trip(1))
  expect is_allowed(before, "ann", state => state.seating.book(("p", "ann"), "early"))
  expect not is_allowed(before, "bo", state => state.seating.book(("p", "bo"), "early"))

  // Ann has the seat, and Bo waits for it.
  before.seating.book(("p", "ann"), "early")
  expect not is_allowed(before, "bo", state => state.seating.book(("p", "bo"), "early"))
  before.homes.put(("p", "bo"), sealed_home("bo"))
  before.seating.book(("p", "bo"), "early")

  rider = each("ann", "bo")
  expect is_allowed(before, rider, state => state.remove_home(("p", rider)))
  expect not is_allowed(before, rider, state => state.homes.remove(("p", rider)))
  expect not is_allowed(before, "pat", state => state.seating.cancel(("p", rider)))
}

test "a planner has at most 20 plans" {
  total = each(20, 21)
  expect (total == 20) == is_allowed(sample_state(), "pat", state => {
    for i in 1..total { state.plans.insert("p{i}", plan_by("pat")) }
  })
}

test "a plan has at most 10,000 riders, who can still change their homes when it's full" {
  var before = sample_state()
  for i in 1..9_999 { before.homes.insert(("p", "r{i}"), sealed_home("r{i}")) }
  expect is_allowed(before, "bo", state => state.homes.put(("p", "bo"), sealed_home("bo")))

  before.homes.put(("p", "bo"), sealed_home("bo"))
  expect not is_allowed(before, "cy", state => state.homes.put(("p", "cy"), sealed_home("cy")))
  expect is_allowed(before, "bo", state => state.homes.put(("p", "bo"), sealed_home("bo", 1)))
}

test "a rider is in at most 100 plans" {
  var before = sample_state()
  for i in 1..=100 { before.plans.insert("p{i}", plan_by("planner{i}")) }
  total = each(100, 101)
  expect (total == 100) == is_allowed(before, "ann", state => {
    for i in 1..total { state.homes.insert(("p{i}", "ann"), sealed_home("ann")) }
  })
}

test "a removed member's plans and homes are deleted, and nobody else's are" {
  var state = sample_state(), tx = saved_state.fake_tx("pat", Moment.epoch())
  state.plans.insert("p2", plan_by("pat"))
  state.plans.insert("q", plan_by("bo"))
  for rider in ["ann", "pat"] { state.homes.insert(("q", rider), sealed_home(rider)) }

  while state.remove_member(edit tx, "pat") {}
  expect state.plans.all().keys() == ["q"] and state.homes.all().keys() == [("q", "ann")]
}
