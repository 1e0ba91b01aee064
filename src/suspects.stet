// Closes in on a cluster that the store can't serve, so that the ones before it can still be
// fetched together.
//
// One failed range says little, since most failures pass. But if another that overlaps it fails
// too, it probably holds a bad cluster, and requests then take half of what's left of it at a time.
import ./layout { Span }

type Suspect { span: Span, is_confirmed: Bool }

pub type Suspects { all: List<Suspect> = [] }

pub fn Suspects.new() -> Suspects { Suspects {} }

fn overlap(a: Span, b: Span) -> Bool { a.first < b.end and b.first < a.end }

pub fn Suspects.note_failure(edit self, span: Span) {
  is_confirmed = @all.any(earlier => overlap(earlier.span, span))
  @all.retain(earlier => not overlap(earlier.span, span))
  @all.push(Suspect { span, is_confirmed })
}

// Requests move forward, so a suspect is cleared once its last cluster has come.
pub fn Suspects.note_success(edit self, span: Span) {
  @all.retain(suspect => not span.has(suspect.span.end - 1))
}

// Returns the cluster that a request from `first` should stop before, if there is one.
pub fn Suspects.limit_from(self, first: Size) -> Int? {
  @all
    .filter_map(suspect => if suspect.is_confirmed and first < suspect.span.end {
      (max(first, suspect.span.first) + suspect.span.end) / 2
    } else {
      none
    })
    .min()
}
