// The rules of `State.rules`, table by table. state.tests breaks each one on purpose.
//
// `guard_rule` and `keeps_rule` both refuse a change that breaks their rule. The `proved require`
// after a `keeps_rule` also has `stet prove` show that no route or job can make such a change. It
// never runs, so the call needs a line of its own, and its result a `kept_…` name. Don't fold that
// pair into a helper, or `stet review` would no longer stop at a rule that's been weakened.
part of state

// ## Plans

fn plan_rules(before: State, after: State, edit tx: Tx) {
  only_own_plans = after.plans.all_changes(before.plans, (_, old_plan, new_plan) => {
    match (old_plan, new_plan) {
      (none, some(plan)) | (some(plan), none) => plan.planner == tx.user_id
      _ => true
    }
  })

  kept_only_own_plans = tx.keeps_rule("only its planner can add or remove a plan", only_own_plans)
  proved require kept_only_own_plans

  maps_are_approved = after.plans.all_changes(before.plans, (_, old_plan, new_plan) => {
    match (old_plan, new_plan) {
      (none, some(plan)) => settings.Given<Approval>.get().allows(plan.map)
      _ => true
    }
  })

  kept_maps_are_approved = tx.keeps_rule("a new plan's map is approved", maps_are_approved)
  proved require kept_maps_are_approved

  terms_are_fixed = after.plans.all_changes(before.plans, (_, old_plan, new_plan) => {
    match (old_plan, new_plan) {
      (some(was), some(now)) =>
        was.planner == now.planner and was.terms == now.terms and was.map == now.map
      _ => true
    }
  })

  kept_terms_are_fixed =
    tx.keeps_rule("a plan's planner, terms and map never change", terms_are_fixed)
  proved require kept_terms_are_fixed

  closes_once = after.plans.all_changes(before.plans, (_, old_plan, new_plan) => {
    match (old_plan?.stage, new_plan?.stage) {
      (none, some(:open)) | (some(:closing), some(:closed(_))) | (_, none) => true
      (some(:open), some(:closing)) => old_plan?.planner == tx.user_id
      (was, now) => was == now
    }
  })

  kept_closes_once =
    tx.keeps_rule("a plan is closed once, by its planner, and its outcome is final", closes_once)
  proved require kept_closes_once
}

// ## Homes

fn home_rules(before: State, after: State, edit tx: Tx) {
  plan_takes_homes = after.homes.all_changes(before.homes, ((plan_id, _), _, new_home) => {
    new_home is none or after.plans.get(plan_id)?.stage is some(:open | :closed(_))
  })

  kept_plan_takes_homes =
    tx.keeps_rule("a home can be given only to an open or a closed plan", plan_takes_homes)
  proved require kept_plan_takes_homes

  only_own_homes = after.homes.all_changes(before.homes, ((plan_id, rider), _, new_home) => {
    match new_home {
      some(home) => rider == tx.user_id and home.owner == rider
      none => rider == tx.user_id or not after.plans.has(plan_id)
    }
  })

  kept_only_own_homes =
    tx.keeps_rule("only its rider can change a home, while its plan exists", only_own_homes)
  proved require kept_only_own_homes

  homes_go_too = after.plans.all_changes(before.plans, (id, _, plan) => {
    plan is not none or after.homes.count_under(id) == 0
  })

  kept_homes_go_too = tx.keeps_rule("a plan's homes are removed with it", homes_go_too)
  proved require kept_homes_go_too
}

// ## Join codes

fn join_code_rules(before: State, after: State, edit tx: Tx) {
  codes_stay_used = after.used_codes.all_old_rows(before.used_codes, _ => false)
  kept_codes_stay_used = tx.keeps_rule("a used join code stays used", codes_stay_used)
  proved require kept_codes_stay_used
}

// ## Timetables

fn timetable_rules(before: State, after: State, edit tx: Tx) {
  only_own_timetables = after.seating.timetables.all_changes(
    before.seating.timetables,
    (id, _, now) => {
      match after.plans.get(id) {
        some(plan) => plan.planner == tx.user_id and plan.stage is :closed(_)
        none => now is none
      }
    },
  )

  kept_only_own_timetables =
    tx.keeps_rule("only its planner can set a closed plan's timetable", only_own_timetables)
  proved require kept_only_own_timetables

  timetables_go_too = after.plans.all_changes(before.plans, (id, _, plan) => {
    plan is not none or not after.seating.timetables.has(id)
  })

  kept_timetables_go_too = tx.keeps_rule("a plan's timetable is removed with it", timetables_go_too)
  proved require kept_timetables_go_too
}

// ## Seats and waits

fn booking_rules(before: State, after: State, edit tx: Tx) {
  (was, now) = (before.seating, after.seating)
  bookings_have_homes = now.all_new_bookings(was, key => after.homes.has(key))
    and after.homes.all_changes(before.homes, (key, _, home) => {
      home is not none or not now.has_booking(key)
    })

  tx.guard_rule("no seat or wait is kept without its home", bookings_have_homes)
  tx.guard_rule("no trip seats more than it has seats", now.overbooks_no_trip(was))
  tx.guard_rule("riders wait only for a full trip", now.has_lines_only_for_full_trips(was))
  tx.guard_rule("nobody passes another in a line", now.lets_nobody_pass(was))
  tx.guard_rule("a booking is its rider's to change", now.respects_others(was, tx.user_id))
}

// ## Quotas

const most_plans_per_planner = 20
const most_riders_per_plan = 10_000
const most_homes_per_rider = 100

// A request may break these, so each has a message, which is sent with a 409.
fn quota_rules(before: State, after: State, edit tx: Tx) {
  plans_fit = after.plans.all_new_values(
    before.plans,
    plan => plan.planner,
    planner => {
      after.plans.count_by(it => it.planner, planner) <= most_plans_per_planner
    },
  )

  tx.guard_rule("a planner's plans fit their quota", plans_fit, message: "you have too many plans")

  riders_fit = after.homes.all_changes(before.homes, ((plan_id, _), old_home, _) => {
    old_home is not none or after.homes.count_under(plan_id) <= most_riders_per_plan
  })

  tx.guard_rule("a plan's riders fit its quota", riders_fit, message: "the plan is full")

  homes_fit = after.homes.all_new_values(
    before.homes,
    home => home.owner,
    rider => {
      after.homes.count_by(it => it.rider, rider) <= most_homes_per_rider
    },
  )

  tx.guard_rule("a rider's homes fit their quota", homes_fit, message: "you're in too many plans")
}
