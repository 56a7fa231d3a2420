// The stored data, and the rules that every change to it follows.
import server/saved_state { Tx }
import server/store
import ./street_map { StreetMap }
import ./terms { Terms }

pub type PlanName = Text where 1 <= it.size <= 200

pub data Plan { planner: Text, name: PlanName, terms: Terms, map: Frozen<StreetMap> }

pub data PlanIndexes { planner: store.Index<Text> }

pub PlanIndexes is store.Indexes<Text, Plan> {
  fn add_keys(edit self, _id: Text, plan: Plan) { @planner.add(plan.planner) }
}

pub type State { pub plans: store.Table<Text, Plan, store.InMemory, PlanIndexes> = store.Table() }

pub State is store.Tables

pub const database = saved_state.Database<State>.new()

// Deletes a removed member's plans. The library calls it as that member.
pub fn State.remove_member(edit self, edit tx: Tx, _member_id: Str) {
  State { plans: _ } = self  // A new table won't compile until it's listed here.
  for id in @plans.all_with_key(it => it.planner, tx.user_id).keys() { @plans.remove(id) }
}

pub State is saved_state.Stored {
  keeps_members = true

  fn rules(before: State, after: State, edit tx: Tx) {
    State { plans } = after  // A new table won't compile until it's listed here.

    only_own_plans = plans.all_changes(before.plans, (_, old_plan, new_plan) => {
      match (old_plan, new_plan) {
        (none, some(plan)) | (some(plan), none) => plan.planner == tx.user_id
        _ => true
      }
    })

    tx.guard_rule("only its planner can add or remove a plan", only_own_plans)

    terms_are_fixed = plans.all_changes(before.plans, (_, old_plan, new_plan) => {
      match (old_plan, new_plan) {
        (some(was), some(now)) =>
          was.planner == now.planner and was.terms == now.terms and was.map == now.map
        _ => true
      }
    })

    tx.guard_rule("a plan's planner, terms and map never change", terms_are_fixed)
  }
}
