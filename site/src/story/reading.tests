// Helpers for the tests that read a story.
import ./narrator { Coinage, Span }

pub fn coinages(spans: [Span]) -> List<Coinage> {
  spans.filter_map(span => if span is :coinage(coinage) { some(coinage) } else { none })
}
