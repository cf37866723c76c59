// One repair job. The fault is private to this module, so the rest of the program can learn about
// it only as the learner does.
import random
import ./alike { look_alike }
import ./bench { Reading, Test, shows, symptom, tests_with }
import ./board { Board }
import ./faults { Fault, Part, catalog }
import ./probing { Probe }

// The candidates are the faults that fit everything that the learner has seen.
pub type Job { fault: Fault, pub readonly probe: Probe, pub readonly candidates: List<Fault> }
  claim @candidates.has(@fault)
  claim shows(@fault, @probe)

// Lets other modules' claims name the fault. Their code can't call it.
pub spec fn Job.planted(self) -> Fault { @fault }

pub fn Job.new(fault: Fault, probe: Probe) -> Job {
  require catalog.has(fault), shows(fault, probe)
  claim result.fault == fault and result.probe == probe and result.candidates == catalog

  Job { fault, probe, candidates: catalog }
}

// Picks the part first, since otherwise the timer chips, with so few faults, would hardly come up.
pub fn fault_for(job_number: Int) -> Fault {
  var rng = random.new(job_number)
  part = rng.choice(Part.all) else panic("the board has parts")
  rng.choice(part.faults()) else panic("every part can fail")
}

// Runs a test on the faulty board, and then on each candidate, to see which of them still fit.
pub fn Job.run(edit self, test: Test) -> Reading {
  claim @fault == old @fault and @probe == old @probe
  claim result == bench.run(Board.with_fault(@fault), test)
  claim @candidates == (old @candidates).filter(candidate => symptom(candidate, test) == result)

  reading = symptom(@fault, test)
  @candidates.retain(candidate => symptom(candidate, test) == reading)
  reading
}

pub fn Job.sound_of(self, test: Test) -> List<u8>? {
  bench.sound_of(Board.with_fault(@fault), test)
}

// Returns whether the answer is right. Either way, that's evidence too.
pub fn Job.answer(edit self, guess: Fault) -> Bool {
  claim @fault == old @fault and @probe == old @probe
  claim result == every test in tests_with(@probe) { symptom(guess, test) == symptom(@fault, test) }
  claim @candidates
    == (old @candidates).filter(candidate => look_alike(guess, candidate, @probe) == result)

  is_right = look_alike(guess, @fault, @probe)
  @candidates.retain(candidate => look_alike(guess, candidate, @probe) == is_right)
  is_right
}

pub data Repair { fault: Fault, board: Board }

// Fits a new part, and runs every test to see whether that mended the board.
pub fn Job.swap(edit self, part: Part) -> Repair? {
  claim @fault == old @fault and @probe == old @probe
  claim (result is not none) == (part == @fault.part)
  claim if result is some(repair) { repair.fault == @fault and repair.board == Board.good() }

  // A fault that no test showed would pass with any new part. The catalog has none, by its tests.
  claim @candidates == (old @candidates).filter(candidate => {
    (candidate.part == part or not shows(candidate, @probe)) == (part == @fault.part)
  })

  is_mended = mends(part, @fault, @probe)
  @candidates.retain(candidate => mends(part, candidate, @probe) == is_mended)
  if is_mended { Repair { fault: @fault, board: swapped(part, @fault) } } else { none }
}

fn swapped(part: Part, fault: Fault) -> Board { Board.with_fault(fault).with_new_part(part) }

fn mends(part: Part, fault: Fault, probe: Probe) -> Bool {
  claim result == (part == fault.part or not shows(fault, probe))

  proof board.only_the_faulty_part_matters(fault, part)
  bench.passes_every_test(swapped(part, fault), probe)
}

pub fn Job.give_up(self) -> Fault { @fault }
