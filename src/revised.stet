// A watched run as it's reported and counted, and its places in the journals.
import ./journal { Journal, id_of }
import ./run { Account, Rewind, Step }

// The places that the journals gave a run when it was cut off.
pub data Filing { incomplete_place: Int, miss_place: Int? }

// Whether these places are the run's own. If it has none among the misses, it's not there.
pub spec fn Filing.fits(self, run: Account, misses: Journal, incomplete: Journal) -> Bool {
  incomplete.has_at(@incomplete_place, id_of(run)) and @fits_misses(run, misses)
}

pub spec fn Filing.fits_misses(self, run: Account, misses: Journal) -> Bool {
  if @miss_place is some(place) {
    misses.has_at(place, id_of(run)) and run.summary.is_miss()
  } else {
    not misses.listed.has(id_of(run))
  }
}

// A watched run with all that's known of it now, and all its stretches in its sequence.
pub data Revised { run: Account, filing: Filing, rewinds: List<Rewind> = [] }

// Notes the era of its next stretch.
pub fn Revised.note_era(edit self, era: Int, stretch: [Step]) {
  first = stretch.first() else return
  if era > (@rewinds.last()?.era else @run.summary.start.era) {
    @rewinds.push(Rewind { from: first.from, era })
  }
}

// Whether it has turned out to be a miss since it was cut off.
spec fn Revised.is_new_miss(self) -> Bool { @filing.miss_place is none and @run.summary.is_miss() }

pub fn Revised.update_incomplete(self, edit incomplete: Journal) {
  proved require incomplete.has_at(@filing.incomplete_place, id_of(@run))

  incomplete.replace(@filing.incomplete_place, @run)
}

pub fn Revised.update_misses(self, edit misses: Journal) {
  proved require @filing.fits_misses(@run, misses)
  proved require misses.has_no_repeats() and misses.has_only_misses()
  claim misses.listed
    == if @is_new_miss() { old misses.listed + [id_of(@run)] } else { old misses.listed }
  claim misses.has_no_repeats() and misses.has_only_misses()

  if @filing.miss_place is some(place) {
    misses.replace(place, @run)
  } else if @run.summary.has_missed_deadline() {
    misses.add(:run(@run))
  }
}
