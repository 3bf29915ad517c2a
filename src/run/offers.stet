// When a step is offered to the holder, and when it may have been carried out unrecorded.
part of run

// Notes that the next step has been offered, if this is the first time. It's called for every
// change, and only a holder's change can make a step ready, so its maker is who gets the offer.
pub fn Run.note_offer(edit self, by: Str, now: Moment) {
  claim identical(self, Run { ..old self, offer: @offer })
  claim @offer == if old @offer is none { run_rules.new_offer(self, by, now) } else { old @offer }

  if @offer is none and @is_offering(now) {
    @offer = Offer { to: by, at: now, revision: @revision, shown: @values_in(@steps[@position]) }
  }
}

// Whether the next step may have been carried out without being recorded.
pub fn Run.is_in_doubt(self, now: Moment) -> Bool {
  claim result
    == (@offer is some(offer)
      and @status is :held(_) | :waiting
      and (offer.revision != @revision or not run_rules.is_on_offer(self, now)))

  offer = @offer else return false
  @ended_at() is none and (offer.revision != @revision or not @is_offering(now))
}

fn Run.is_offering(self, now: Moment) -> Bool {
  claim result == run_rules.is_on_offer(self, now)

  @steps.get(@position) is some(step)
    and @is_due(step)
    and not step.is_check()
    and step.checks.all(check => @is_fresh(check, now))
    and step.blanks.all(name => @values.has(name))
}
