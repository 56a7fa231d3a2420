// The stored data, and the rules that every change to it follows.
import error
import settings
import server/http
import server/private_rows { Private }
import server/saved_state { Tx }
import server/store
import ./access
import ./approved_maps { Approval }
import ./home { Home }
import ./placement { Outcome }
import ./seating { Seating }
import ./street_map { StreetMap }
import ./terms { Terms }

const most_plans_per_planner = 20
const most_riders_per_plan = 10_000
const most_homes_per_rider = 100

pub type PlanName = Text where 1 <= it.size <= 200

// A plan that's `closing` is waiting for its stops to be placed, and takes no homes meanwhile.
pub type Stage = open | closing | closed(Outcome)

pub data Plan {
  planner: Text,
  name: PlanName,
  terms: Terms,
  map: Frozen<StreetMap>,
  stage: Stage = :open,
} where if stage is :closed(outcome) { outcome.fits(map, terms) } else { true }

pub fn Plan.check_open(self) {
  if @stage is not :open {
    fail error.conflict("the plan is no longer open", code: "not_open")
  }
}

pub fn Plan.check_takes_homes(self) {
  if @stage is :closing {
    fail error.conflict("the stops are being placed, so try again shortly", code: "not_open")
  }
}

pub fn Plan.outcome(self) -> read Outcome {
  :closed(outcome) =
    @stage else fail error.conflict("the stops haven't been placed yet", code: "not_closed")

  outcome
}

pub data PlanIndexes { planner: store.Index<Text> }

pub PlanIndexes is store.Indexes<Text, Plan> {
  fn add_keys(edit self, _id: Text, plan: Plan) { @planner.add(plan.planner) }
}

// A plan's id, and a rider's.
pub type HomeKey = (Text, Text)

pub data HomeIndexes { rider: store.Index<Text> }

pub HomeIndexes is store.Indexes<HomeKey, Private<Home>> {
  fn add_keys(edit self, key: HomeKey, _home: Private<Home>) { @rider.add(key.1) }
}

pub type State {
  pub plans: store.Table<Text, Plan, store.InMemory, PlanIndexes> = store.Table(),

  // Any module can count, save and remove these, but only access.stet can look inside one.
  pub homes: store.Table<HomeKey, Private<Home>, store.InMemory, HomeIndexes> = store.Table(),

  // The hashes of the join codes that have made an account. They name no member, and outlast them.
  pub used_codes: store.Table<Text, ()> = store.Table(),

  pub seating: Seating = Seating.new(),
}

pub State is store.Tables

pub const database = saved_state.Database<State>.new()

// For routes that can free a seat. One seat may move every rider of a plan, which takes almost half
// of the second that a change usually gets, and a member who leaves may free one in many plans.
pub const passes_seats_on = http.Options { cpu: 20s }

pub fn State.plans_of(self, planner: Str) -> List<Text> {
  @plans.all_with_key(it => it.planner, planner).keys()
}

pub fn State.remove_plan(edit self, id: Str) {
  claim not @plans.has(id), @plans.differs_only_at(old @plans, id)
  claim every key: HomeKey {
    identical(@homes.row(key), if key.0 == id { none } else { (old @homes).row(key) })
  }

  claim @seating.has_lost_plan(old @seating, id)

  @plans.remove(id)
  _ = @homes.remove_range(:under(id))
  @seating.remove_plan(id)
}

pub fn State.remove_home(edit self, key: HomeKey) {
  @homes.remove(key)
  @seating.cancel(key)
}

pub fn State.remove_homes_of(edit self, rider: Str) {
  for key in @homes.all_with_key(it => it.rider, rider).keys() { @remove_home(key) }
}

// Deletes some of a removed member's data, and returns whether there may be more. It takes one plan
// at a time, since each may have thousands of homes.
pub fn State.remove_member(edit self, edit tx: Tx, _member_id: Str) -> Bool {
  // A new table won't compile until it's listed here.
  State { plans: _, homes: _, used_codes: _, seating: _ } = self
  @remove_homes_of(tx.user_id)

  ids = @plans_of(tx.user_id)
  @remove_plan(ids.first() else return false)
  true
}

pub State is saved_state.Stored {
  keeps_members = true
  keeps_jobs = true

  fn rules(before: State, after: State, edit tx: Tx) {
    // A new table won't compile until it's listed here.
    State { plans, homes, used_codes, seating } = after

    only_own_plans = plans.all_changes(before.plans, (_, old_plan, new_plan) => {
      match (old_plan, new_plan) {
        (none, some(plan)) | (some(plan), none) => plan.planner == tx.user_id
        _ => true
      }
    })

    kept_only_own_plans = tx.keeps_rule("only its planner can add or remove a plan", only_own_plans)
    proved require kept_only_own_plans

    maps_are_approved = plans.all_changes(before.plans, (_, old_plan, new_plan) => {
      match (old_plan, new_plan) {
        (none, some(plan)) => settings.Given<Approval>.get().allows(plan.map)
        _ => true
      }
    })

    kept_maps_are_approved = tx.keeps_rule("a new plan's map is approved", maps_are_approved)
    proved require kept_maps_are_approved

    terms_are_fixed = plans.all_changes(before.plans, (_, old_plan, new_plan) => {
      match (old_plan, new_plan) {
        (some(was), some(now)) =>
          was.planner == now.planner and was.terms == now.terms and was.map == now.map
        _ => true
      }
    })

    kept_terms_are_fixed =
      tx.keeps_rule("a plan's planner, terms and map never change", terms_are_fixed)
    proved require kept_terms_are_fixed

    closes_once = plans.all_changes(before.plans, (_, old_plan, new_plan) => {
      match (old_plan?.stage, new_plan?.stage) {
        (none, some(:open)) | (some(:closing), some(:closed(_))) | (_, none) => true
        (some(:open), some(:closing)) => old_plan?.planner == tx.user_id
        (was, now) => was == now
      }
    })

    kept_closes_once =
      tx.keeps_rule("a plan is closed once, by its planner, and its outcome is final", closes_once)
    proved require kept_closes_once

    given_in_time = homes.all_changes(before.homes, ((plan_id, _), _, new_home) => {
      new_home is none or plans.get(plan_id)?.stage is some(:open | :closed(_))
    })

    kept_given_in_time =
      tx.keeps_rule("a home can be given only to an open or a closed plan", given_in_time)
    proved require kept_given_in_time

    only_own_homes = homes.all_changes(before.homes, ((plan_id, rider), _, new_home) => {
      match new_home {
        some(home) => rider == tx.user_id and home.owner == rider
        none => rider == tx.user_id or not plans.has(plan_id)
      }
    })

    kept_only_own_homes =
      tx.keeps_rule("only its rider can change a home, while its plan exists", only_own_homes)
    proved require kept_only_own_homes

    homes_go_too = plans.all_changes(before.plans, (id, _, plan) => {
      plan is not none or homes.count_under(id) == 0
    })

    kept_homes_go_too = tx.keeps_rule("a plan's homes are removed with it", homes_go_too)
    proved require kept_homes_go_too

    codes_stay_used = used_codes.all_old_rows(before.used_codes, _ => false)
    kept_codes_stay_used = tx.keeps_rule("a used join code stays used", codes_stay_used)
    proved require kept_codes_stay_used

    only_own_timetables = seating.timetables.all_changes(
      before.seating.timetables,
      (id, _, now) => {
        match plans.get(id) {
          some(plan) => plan.planner == tx.user_id and plan.stage is :closed(_)
          none => now is none
        }
      },
    )

    kept_only_own_timetables =
      tx.keeps_rule("only its planner can set a closed plan's timetable", only_own_timetables)
    proved require kept_only_own_timetables

    timetables_go_too = plans.all_changes(before.plans, (id, _, plan) => {
      plan is not none or not seating.timetables.has(id)
    })

    kept_timetables_go_too =
      tx.keeps_rule("a plan's timetable is removed with it", timetables_go_too)
    proved require kept_timetables_go_too

    bookings_have_homes = seating.all_new_bookings(before.seating, key => homes.has(key))
      and homes.all_changes(before.homes, (key, _, home) => {
        home is not none or not seating.has_booking(key)
      })

    tx.guard_rule("no seat or wait is kept without its home", bookings_have_homes)

    guard_seating(before.seating, seating, edit tx)
    guard_quotas(before, after, edit tx)

    if not tx.skips_proof {
      proved require if before.seating.is_valid() { seating.is_valid() }
      proved require if before.has_homes_for_bookings() { after.has_homes_for_bookings() }
      proved require if before.books_only_served_riders() { after.books_only_served_riders() }
    }
  }
}

spec fn State.has_homes_for_bookings(self) -> Bool {
  every key: HomeKey {
    if @seating.has_booking(key) { @homes.row(key) is not none }
  }
}

spec fn State.books_only_served_riders(self) -> Bool {
  every key: HomeKey {
    if @seating.has_booking(key) { access.is_served(self, key.0, key.1) }
  }
}

// Data from before there were timetables opens with the same empty seating.
pub proof fn new_state_is_valid() {
  claim State {}.seating.is_valid(), State {}.has_homes_for_bookings()
  claim State {}.books_only_served_riders()
}

fn guard_seating(before: Seating, after: Seating, edit tx: Tx) {
  tx.guard_rule("no trip seats more than it has seats", after.overbooks_no_trip(before))
  tx.guard_rule("riders wait only for a full trip", after.has_lines_only_for_full_trips(before))
  tx.guard_rule("nobody passes another in a line", after.lets_nobody_pass(before))
  tx.guard_rule("a booking is its rider's to change", after.respects_others(before, tx.user_id))
}

// A request may break these, so each has a message, which is sent with a 409.
fn guard_quotas(before: State, after: State, edit tx: Tx) {
  plans_fit = after.plans.all_new_values(
    before.plans,
    plan => plan.planner,
    planner => {
      after.plans.count_by(it => it.planner, planner) <= most_plans_per_planner
    },
  )

  tx.guard_rule("a planner's plans fit their quota", plans_fit, message: "you have too many plans")

  riders_fit = after.homes.all_changes(before.homes, ((plan_id, _), old_home, _) => {
    old_home is not none or after.homes.count_under(plan_id) <= most_riders_per_plan
  })

  tx.guard_rule("a plan's riders fit its quota", riders_fit, message: "the plan is full")

  homes_fit = after.homes.all_new_values(
    before.homes,
    home => home.owner,
    rider => {
      after.homes.count_by(it => it.rider, rider) <= most_homes_per_rider
    },
  )

  tx.guard_rule("a rider's homes fit their quota", homes_fit, message: "you're in too many plans")
}
