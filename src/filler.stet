// Fills a noisy reading's column, with a search for its candidates and then a survey for any spans.

import ./column { Column, Listing }
import ./format { Format }
import ./model { Model }
import ./reading { Reading }
import ./search { CandidateLimit, Plan, Search }
import ./survey as surveys { Survey }

// It keeps nothing from one reading to the next, and is only room to work in.
pub type Filler { search: Search, survey: Survey }
  claim @survey.format == @format() and @survey.max_candidates() == @max_candidates()

pub fn Filler.format(self) -> read Format { @search.format() }

pub spec fn Filler.max_candidates(self) -> Int { @search.max_candidates() }

pub fn Filler.new(format: Format, max_candidates: CandidateLimit) -> Filler {
  claim result.format() == format and result.max_candidates() == max_candidates

  Filler { search: Search.new(format, max_candidates), survey: Survey.new(format, max_candidates) }
}

pub fn Filler.fill(
  edit self,
  model: Model,
  reading: Reading,
  plan: Plan,
  previous: Column,
  edit column: Column,
) {
  proved require reading.size == @format().word_bits() and column.fits(@format())
  proved require column.max_candidates() == @max_candidates()
    and previous.max_candidates() == @max_candidates()
  claim (@format(), @max_candidates()) == old (@format(), @max_candidates())
  claim column.max_candidates() == @max_candidates() and column.fits(@format())

  @search.run(model, reading, plan)
  draft = Listing {
    candidates: @search.found(),
    unlisted: @search.unlisted(model, plan.leader),
    // Most readings are too clear to be weighed, and those needn't be asked.
    is_weak: @search.whole is not none and reading.is_weak(),
  }

  column.step_forward(model, previous, draft)

  // Only the draft's chances can show whether it needs spans, and where. If so, it's made again.
  whole = @search.whole else return
  if not surveys.is_needed(previous, column) { return }
  unlisted = @survey.run(model, @search, whole, previous, column)
  spans = @survey.found()
  if spans.size > 0 or previous.has_spans() {
    column.step_forward(model, previous, Listing { ..draft, spans, unlisted })
  }
}
