// The stored data, and the rules that every change to it follows.
part state_rules

import error
import settings
import server/http
import server/private_rows { Private }
import server/saved_state { Tx }
import server/store
import ./access
import ./approved_maps { Approval }
import ./home { Home }
import ./placement { Outcome }
import ./seating { Seating }
import ./street_map { StreetMap }
import ./terms { Terms }

pub type PlanName = Text where 1 <= it.size <= 200

// A plan that's `closing` is waiting for its stops to be placed, and takes no homes meanwhile.
pub type Stage = open | closing | closed(Outcome)

pub data Plan {
  planner: Text,
  name: PlanName,
  terms: Terms,
  map: Frozen<StreetMap>,
  stage: Stage = :open,
} where if stage is :closed(outcome) { outcome.fits(map, terms) } else { true }

pub fn Plan.check_open(self) {
  if @stage is not :open {
    fail error.conflict("the plan is no longer open", code: "not_open")
  }
}

pub fn Plan.check_takes_homes(self) {
  if @stage is :closing {
    fail error.conflict("the stops are being placed, so try again shortly", code: "not_open")
  }
}

pub fn Plan.outcome(self) -> read Outcome {
  :closed(outcome) =
    @stage else fail error.conflict("the stops haven't been placed yet", code: "not_closed")

  outcome
}

pub data PlanIndexes { planner: store.Index<Text> }

pub PlanIndexes is store.Indexes<Text, Plan> {
  fn add_keys(edit self, _id: Text, plan: Plan) { @planner.add(plan.planner) }
}

// A plan's id, and a rider's.
pub type HomeKey = (Text, Text)

pub data HomeIndexes { rider: store.Index<Text> }

pub HomeIndexes is store.Indexes<HomeKey, Private<Home>> {
  fn add_keys(edit self, key: HomeKey, _home: Private<Home>) { @rider.add(key.1) }
}

pub type State {
  pub plans: store.Table<Text, Plan, store.InMemory, PlanIndexes> = store.Table(),

  // Any module can count, save and remove these, but only access.stet can look inside one.
  pub homes: store.Table<HomeKey, Private<Home>, store.InMemory, HomeIndexes> = store.Table(),

  // The hashes of the join codes that have made an account. They name no member, and outlast them.
  pub used_codes: store.Table<Text, ()> = store.Table(),

  pub seating: Seating = Seating.new(),
}

pub State is store.Tables

pub const database = saved_state.Database<State>.new()

// For routes that can free a seat. One seat may move every rider of a plan, which takes almost half
// of the second that a change usually gets, and a member who leaves may free one in many plans.
pub const passes_seats_on = http.Options { cpu: 20s }

pub fn State.plans_of(self, planner: Str) -> List<Text> {
  @plans.all_with_key(it => it.planner, planner).keys()
}

pub fn State.remove_plan(edit self, id: Str) {
  claim not @plans.has(id), @plans.differs_only_at(old @plans, id)
  claim every key: HomeKey {
    identical(@homes.row(key), if key.0 == id { none } else { (old @homes).row(key) })
  }

  claim @seating.has_lost_plan(old @seating, id)

  @plans.remove(id)
  _ = @homes.remove_range(:under(id))
  @seating.remove_plan(id)
}

pub fn State.remove_home(edit self, key: HomeKey) {
  @homes.remove(key)
  @seating.cancel(key)
}

pub fn State.remove_homes_of(edit self, rider: Str) {
  for key in @homes.all_with_key(it => it.rider, rider).keys() { @remove_home(key) }
}

// Deletes some of a removed member's data, and returns whether there may be more. It takes one plan
// at a time, since each may have thousands of homes.
pub fn State.remove_member(edit self, edit tx: Tx, _member_id: Str) -> Bool {
  // A new table won't compile until it's listed here.
  State { plans: _, homes: _, used_codes: _, seating: _ } = self
  @remove_homes_of(tx.user_id)

  ids = @plans_of(tx.user_id)
  @remove_plan(ids.first() else return false)
  true
}

pub State is saved_state.Stored {
  keeps_members = true
  keeps_jobs = true

  fn rules(before: State, after: State, edit tx: Tx) {
    // A new table won't compile until it's listed here.
    State { plans: _, homes: _, used_codes: _, seating: _ } = after

    plan_rules(before, after, edit tx)
    home_rules(before, after, edit tx)
    join_code_rules(before, after, edit tx)
    timetable_rules(before, after, edit tx)
    booking_rules(before, after, edit tx)
    quota_rules(before, after, edit tx)

    // These are about every row, and not just those that changed. So they never run, and are proved
    // to stay true from the empty state on. Only the tests that break rules skip the proof.
    if not tx.skips_proof {
      proved require if before.seating.is_valid() { after.seating.is_valid() }
      proved require if before.books_only_served_riders() { after.books_only_served_riders() }
    }
  }
}

// A rider who is served has a home, so this also says that no booking is kept without one.
spec fn State.books_only_served_riders(self) -> Bool {
  every key: HomeKey {
    if @seating.has_booking(key) { access.is_served(self, key.0, key.1) }
  }
}

// Data from before there were timetables opens with the same empty seating.
pub proof fn new_state_is_valid() {
  claim State {}.seating.is_valid(), State {}.books_only_served_riders()
}
