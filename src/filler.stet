// Fills a noisy reading's column, with a search for its candidates and then a survey for any spans.

import ./column { Column, Listing }
import ./format { Format }
import ./model { Model }
import ./reading { Reading }
import ./search { CandidateLimit, Plan, Search }
import ./survey as surveys { Survey }

// It keeps nothing from one reading to the next, and is only room to work in.
pub type Filler { search: Search, survey: Survey }
  claim @survey.format == @format() and @survey.limit() == @limit()

pub fn Filler.format(self) -> read Format { @search.format() }

pub spec fn Filler.limit(self) -> Int { @search.limit() }

pub fn Filler.new(format: Format, limit: CandidateLimit) -> Filler {
  claim result.format() == format and result.limit() == limit

  Filler { search: Search.new(format, limit), survey: Survey.new(format, limit) }
}

pub fn Filler.fill(
  edit self,
  model: Model,
  reading: Reading,
  plan: Plan,
  previous: Column,
  edit column: Column,
) {
  proved require reading.size == @format().word_bits() and column.fits(@format())
  proved require column.limit() == @limit() and previous.limit() == @limit()
  claim (@format(), @limit()) == old (@format(), @limit())
  claim column.limit() == @limit() and column.fits(@format())

  @search.run(model, reading, plan)
  draft = Listing {
    candidates: @search.found(),
    unlisted: @search.unlisted(model, plan.leader),
    // Most readings are too clear to be weighed, and those needn't be asked.
    is_weak: @search.whole is not none and reading.is_weak(),
  }

  column.step_forward(model, previous, draft)

  // Only the draft's chances can show whether it needs spans, and where. If so, it's made again.
  whole = @search.whole else return
  if not surveys.is_needed(previous, column) { return }
  unlisted = @survey.run(model, @search, whole, previous, column)
  spans = @survey.found()
  if spans.size > 0 or previous.has_spans() {
    column.step_forward(model, previous, Listing { ..draft, spans, unlisted })
  }
}
