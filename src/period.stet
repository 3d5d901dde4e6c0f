// When a letter was written, and how well a meaning's dates agree with that.

pub type Year = Int where 0 <= it <= 9999

pub data Period { first: Year, last: Year } where first <= last

pub Period is Shown {
  fn text(self) -> Text {
    if @first == @last { "{@first}" } else { "{@first}-{@last}" }
  }
}

pub Period is FromText {
  misfit = "must be a year or a span of years, such as 1794 or 1790-1810"

  fn read(text: Str) -> Period? {
    (from, to) = text.cut('-')
    first = try Year.of(try from.parse_digits(10))
    last = try Year.of(try (to else from).parse_digits(10))
    if first <= last { Period { first, last } } else { none }
  }
}

// These are in order, best first.
pub type Fit = in_period | undated | outside(years_away: Int)

// `from` and `to` are the first and last years of a meaning's use. Either may be open.
pub fn Period.fit(self, from: Year?, to: Year?) -> Fit {
  claim (result is :undated) == (from is none and to is none)
  claim (result is :outside(_)) == ((from else 0) > @last or (to else 9999) < @first)

  if from is none and to is none { return :undated }
  if from is some(year) and year > @last { return :outside(year - @last) }
  if to is some(year) and year < @first { return :outside(@first - year) }
  :in_period
}
