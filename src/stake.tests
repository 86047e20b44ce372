import ./division { Drawn }

test "cover is lost just when trying every minute says so" (
  before: [Drawn; 4],
  after: [Drawn; 4],
  drawn: Drawn,
) {
  (earlier, later) = (before.map(it => it.span()), after.map(it => it.span()))
  own = Span { ..drawn.span(), party: :ship }
  expect loses_cover(earlier, later, own) == any minute in own.start..own.end {
    is_covered(earlier, own, minute) and not is_covered(later, own, minute)
  }
}

pub fn is_covered(spans: [Span], own: Span, minute: Int) -> Bool {
  spans.any(
    it => it.start <= minute < it.end
      and (it.party == :nobody or (it.party == :terminal and it.start <= own.start))
  )
}
