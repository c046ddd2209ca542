// Runs of columns, and the quantities that change by a fixed step along a row.

// A frame is at most half this wide, which leaves room for a tile to stick out.
pub const max_column = 65_536

pub type Column = Int where -max_column <= it <= max_column
pub data Span { start: Column, end: Column } where start <= end

pub fn Span.has(self, x: Int) -> Bool { @start <= x < @end }
pub fn Span.is_empty(self) -> Bool { @start == @end }

// Whether it has every column of `part`.
pub spec fn Span.holds(self, part: Span) -> Bool {
  part.start == part.end or (@start <= part.start and part.end <= @end)
}

pub fn Span.within(self, other: Span) -> Span {
  Span { start: @start.clamp(other.start, other.end), end: @end.clamp(other.start, other.end) }
}

// The shortest span that reaches over both.
pub fn Span.hull(self, other: Span) -> Span {
  Span { start: min(@start, other.start), end: max(@end, other.end) }
}

// The shortest span that has every column of both. Unlike `hull`, it ignores an empty one.
pub fn Span.join(self, other: Span) -> Span {
  if @is_empty() { other } else if other.is_empty() { self } else { @hull(other) }
}

// The parts of this span that are before and after `hole`. Either may be empty.
pub fn Span.around(self, hole: Span) -> [Span; 2] {
  claim every x: Int {
    (result[0].has(x) or result[1].has(x)) == (@has(x) and not hole.has(x))
  }

  claim @holds(result[0]) and @holds(result[1])
  claim result[0].end <= result[1].start

  [
    Span { start: @start, end: hole.start.clamp(@start, @end) },
    Span { start: hole.end.clamp(@start, @end), end: @end },
  ]
}

// These are fixed-point lengths: up to a million pixels, and up to two.
pub type Length = Int where -(1 << 36) <= it <= 1 << 36
pub type Step = Int where -(1 << 17) <= it <= 1 << 17

// What a ramp is compared with, which may be far beyond all of its values.
pub type Limit = Int where -(1 << 41) < it <= 1 << 41

pub data Ramp { start: Length, step: Step }

pub fn Ramp.at(self, x: Column) -> Int { @start + @step * x }

// The columns of `span` at which the ramp is under `limit`.
pub fn Ramp.below(self, limit: Limit, span: Span) -> Span {
  claim span.start <= result.start and result.end <= span.end
  claim every x in span.start..span.end { result.has(x) == (@start + @step * x < limit) }

  if @step > 0 {
    Span { ..span, end: (limit - @start).ceil_div(@step).clamp(span.start, span.end) }
  } else if @step < 0 {
    Span { ..span, start: ((@start - limit).floor_div(-@step) + 1).clamp(span.start, span.end) }
  } else {
    if @start < limit { span } else { Span { ..span, end: span.start } }
  }
}

// The columns of `span` at which the ramp is `limit` or more.
pub fn Ramp.at_least(self, limit: Limit, span: Span) -> Span {
  claim span.start <= result.start and result.end <= span.end
  claim every x in span.start..span.end { result.has(x) == (@start + @step * x >= limit) }

  Ramp { start: -@start, step: -@step }.below(1 - limit, span)
}

pub fn Ramp.between(self, low: Limit, high: Limit, span: Span) -> Span {
  claim every x: Int {
    result.has(x) == (span.has(x) and low <= @start + @step * x < high)
  }

  @below(high, @at_least(low, span))
}

// Whether the ramps of four rows start in order, each within three pixels of the one above.
pub spec fn are_gradual(a: Int, b: Int, c: Int, d: Int) -> Bool {
  limit = 3 << 16
  (0 <= b - a <= limit and 0 <= c - b <= limit and 0 <= d - c <= limit)
    or (0 <= a - b <= limit and 0 <= b - c <= limit and 0 <= c - d <= limit)
}
