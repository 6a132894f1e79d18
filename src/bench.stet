// The bench as its callers see it. It works the rig only through the rig's own methods, so all of
// the rig's rules hold whatever it does.
import shared_state { Visitor }
import ./load { Load }
import ./nameplate { Nameplate, Serial }
import ./rig { Rig }
import ./timing { Target, Terms }
import ./units { Seconds }

pub type Bench { pub readonly rig: Rig }

pub fn Bench.new(seed: Int) -> Bench { Bench { rig: Rig(seed) } }

pub fn Bench.visit_tables(edit self, edit visitor: Visitor) { @rig.visit_tables(edit visitor) }

// ## Working the rig by hand

pub fn Bench.connect(edit self, plate: Nameplate) { @rig.connect(plate) }
pub fn Bench.disconnect(edit self, serial: Serial) { @rig.disconnect(serial) }

pub fn Bench.set_load(edit self, load: Load) { @rig.set_load(load) }

pub fn Bench.set_output(edit self, is_on: Bool) { @rig.set_output(is_on) }

pub fn Bench.start_run(edit self, asked: Target?) { @rig.start_run(Terms.by_hand(asked)) }

pub fn Bench.abort(edit self) { @rig.abort() }

pub fn Bench.reset(edit self) { @rig.reset() }

pub fn Bench.advance(edit self, elapsed: Seconds) { @rig.advance(elapsed) }
