// A part of the range of sales that the reserve's search hasn't yet ruled out.
import big { Integer }
import ./budget { EntryCount }

// How far a span has got through the stages that come before a long exact count. After
// `rounded_to`, prizes that are rounded to that unit, or to a larger one, have nothing more to
// tell.
pub type Progress = not_started | bounded_roughly | rounded_to(unit: Integer)

// `high` is a reserve that's enough for every number of entries from the first to the last.
pub data Span {
  first: EntryCount,
  last: EntryCount,
  high: Integer,
  progress: Progress = :not_started,
} where first <= last

// On a tie the fewer entries go first, since they're quicker to count, and win a tie in the end.
pub fn goes_first(a: Span, b: Span) -> Bool {
  order = a.high.compare(b.high)
  order > 0 or (order == 0 and a.first < b.first)
}

pub fn Span.middle(self) -> EntryCount { @first + (@last - @first) / 2 }

// Both pieces keep the span's bound and its progress.
pub fn Span.cut_after(self, entries: EntryCount) -> List<Span> {
  [Span { ..self, last: entries }, Span { ..self, first: entries + 1 }]
}

pub fn Span.last_alone(self) -> Span { Span { ..self, first: @last } }

pub fn Span.has_tried(self, unit: Integer) -> Bool {
  @progress is :rounded_to(tried) and unit.compare(tried) >= 0
}
