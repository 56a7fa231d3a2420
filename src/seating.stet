// Each plan's timetable.
import server/store
import ./timetable { Timetable }

pub type Seating {
  // These are kept under their plans' ids.
  pub readonly timetables: store.Table<Text, Timetable> = store.Table(),
}

pub Seating is store.Tables { may edit }

pub fn Seating.new() -> Seating { Seating {} }

pub fn Seating.set_timetable(edit self, plan_id: Str, take timetable: Timetable) {
  @timetables.put(plan_id, timetable)
}

pub fn Seating.remove_plan(edit self, plan_id: Str) { @timetables.remove(plan_id) }
