// Limits the work and the memory that go into a chance or a reserve, which would otherwise grow
// with the takings. It counts steps and not seconds, so every machine gives the same answer.

// Each level allows up to about a second and 25 MB.
pub type Level = Int where 1 <= it <= 1_000_000

const work_per_level = 100_000_000
const words_per_level = 2_000_000

// What it costs to handle a count and to keep it, apart from its digits.
const work_per_count = 50
const words_per_count = 16

pub type Effort { work: i128, work_left: i128, max_words: i128 }

pub fn Effort.new(level: Level) -> Effort {
  Effort.of_words(level * work_per_level, level * words_per_level)
}

// `work` is how many 64-bit words of digits may be handled, and `memory` how many kept at once.
pub fn Effort.of_words(work: Int, memory: Int) -> Effort {
  Effort { work, work_left: work, max_words: memory }
}

pub fn Effort.is_spent(self) -> Bool { @work_left <= 0 }

// Pays for a step that handles some counts of so many bits, while it keeps others.
pub fn Effort.spend(edit self, handled: Int, kept: Int, bits: Size) {
  words = i128(bits / 64)
  @work_left -= (work_per_count + words) * handled
  if (words_per_count + 2 * words) * kept > @max_words { @work_left = 0 }
}

// Sets aside the memory for one more count of so many bits.
pub fn Effort.keep(edit self, bits: Size) { @max_words -= words_per_count + 2 * (bits / 64) }

// The effort for a job that frees its memory when it ends. Pass it to `pay_for` afterward.
pub fn Effort.share(self) -> Effort {
  Effort { work: @work_left, work_left: @work_left, max_words: @max_words }
}

// The same for a job that's given up after about a tenth of a second.
pub fn Effort.trial(self) -> Effort {
  work = min(@work_left, i128(work_per_level / 10))
  Effort { work, work_left: work, max_words: @max_words }
}

pub fn Effort.pay_for(edit self, share: Effort) { @work_left -= share.work - share.work_left }
