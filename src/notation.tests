// A short way to write tangles in tests.
import ./tangle { Crossing, Gap }

// Each word is a gap and the heading of the line on top, so "0v 1^" has two crossings.
pub fn crossings_of(words: Str) -> List<Crossing> {
  words.words().map(word => Crossing {
    gap: Gap(word[0] - '0'),
    top: if word[1] == 'v' { :down } else { :up },
  })
}
