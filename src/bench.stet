// The bench as its callers see it. It works the rig only through the rig's own methods, so all of
// the rig's rules hold whatever it does.
import shared_state { Visitor }
import ./load { Load }
import ./nameplate { Nameplate, Serial }
import ./point { Point }
import ./refusal { Refusal }
import ./rig { Rig }
import ./timing { Target, Terms }
import ./units { Seconds }

const max_points = 32

pub type Bench { pub readonly rig: Rig, pub readonly plan: List<Point> = [] }

pub fn Bench.new(seed: Int) -> Bench { Bench { rig: Rig(seed) } }

pub fn Bench.visit_tables(edit self, edit visitor: Visitor) { @rig.visit_tables(edit visitor) }

// ## Working the rig by hand

pub fn Bench.connect(edit self, plate: Nameplate) { @rig.connect(plate) }
pub fn Bench.disconnect(edit self, serial: Serial) { @rig.disconnect(serial) }

pub fn Bench.set_load(edit self, load: Load) { @rig.set_load(load) }

pub fn Bench.set_output(edit self, is_on: Bool) { @rig.set_output(is_on) }

pub fn Bench.start_run(edit self, asked: Target?) { @rig.start_run(Terms.by_hand(asked)) }

pub fn Bench.abort(edit self) { @rig.abort() }

pub fn Bench.reset(edit self) {
  @rig.reset()
  @plan.clear()
}

pub fn Bench.advance(edit self, elapsed: Seconds) { @rig.advance(elapsed) }

// ## The plan

pub fn Bench.add_point(edit self, point: Point) {
  if @plan.size >= max_points { fail Refusal.plan_full }
  if point.load.power() == 0 { fail Refusal.no_power }
  if not @rig.can_take(point.load) { fail Refusal.overcurrent }
  @plan.push(point)
}

pub fn Bench.clear_plan(edit self) { @plan.clear() }
