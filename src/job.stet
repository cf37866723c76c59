// One repair job. The fault is private to this module, so the rest of the program can learn about
// it only as the learner does.
import random
import ./bench { Reading, Test }
import ./board { Board }
import ./faults { Fault, Part }

pub type Job { fault: Fault }

pub fn Job.new(fault: Fault) -> Job { Job { fault } }

// Picks the part first, since otherwise the timer chips, with so few faults, would hardly come up.
pub fn fault_for(job_number: Int) -> Fault {
  var rng = random.new(job_number)
  part = rng.choice(Part.all) else panic("the board has parts")
  rng.choice(part.faults()) else panic("every part can fail")
}

// Runs a test on the board that has this fault.
pub fn symptom(fault: Fault, test: Test) -> Reading { bench.run(Board.with_fault(fault), test) }

pub fn Job.run(self, test: Test) -> Reading { symptom(@fault, test) }

pub fn Job.give_up(self) -> Fault { @fault }
