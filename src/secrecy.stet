// The fault is the learner's puzzle. Nothing calls this code: `stet prove` proves it.
part of session

// The two sessions differ in nothing but the planted fault.
spec fn are_twins(one: Session, two: Session) -> Bool {
  one.job_number == two.job_number
    and one.job.probe == two.job.probe
    and one.job.candidates == two.job.candidates
    and one.style == two.style
    and one.seen == two.seen
    and one.card == two.card
}

// Gives the same command to twins. If the twin's fault is still a candidate in the real job, the
// replies are the same and they're still twins, so that goes on for a whole job. Each command's
// method claims which candidates stay: those that give the same reading, verdict or result of a
// swap.
pub fn replies_tell_only_the_evidence(
  edit real: Session,
  edit twin: Session,
  wanted: Command,
) -> ProofOnly<Bool> fails nothing {
  proved require are_twins(real, twin)
  claim result

  real_reply = real.obey(wanted)
  twin_reply = twin.obey(wanted)
  spec fault = real.job.planted()
  spec other = twin.job.planted()

  // These two are meant to name the fault.
  spec is_told = wanted is :give_up or wanted == :swap(fault.part)
  spec is_hidden = not is_told and real.job.candidates.has(other)

  // These two steps stay to show why the claim holds. Just as a fault that's still a candidate
  // would have given the same reading, it would have had the same verdict,
  prove if is_hidden and wanted is :answer(guess) {
    look_alike(guess, other, real.job.probe) == look_alike(guess, fault, real.job.probe)
  }

  // or failed with the same new part.
  prove if is_hidden and wanted is :swap(part) { other.part != part }

  // The prover can do without these pieces, but its search then takes many times as long.
  prove if is_hidden { real.job.candidates == twin.job.candidates }
  prove if is_hidden and wanted is :swap(_) { real_reply.text == twin_reply.text }

  // A sound test's recording is itself a symptom.
  proof_only(
    not is_hidden
      or (are_twins(real, twin)
        and real_reply.text == twin_reply.text
        and real_reply.is_last == twin_reply.is_last
        and (wanted is :run(:sound(_)) or real_reply.sound == twin_reply.sound))
  )
}

pub proof fn greeting_and_farewell_tell_nothing(real: Session, twin: Session) {
  require are_twins(real, twin)

  claim real.greeting() == twin.greeting() and real.farewell() == twin.farewell()
}
