// Plans which sizes a solution may be run at, and in what order.

pub type InputSize = Size where it >= 1

// A size that's between two of the doubling ones only gets a row if those gave too few.
pub data Step { size: InputSize, is_between: Bool = false }

// If the sizes were our choice and not the user's, running out of work just means that we've gone
// far enough.
pub data Plan { steps: List<Step>, max_work: Int, are_sizes_ours: Bool }

// This keeps each run under a second or so, even if the solution never ends.
const default_max_work = 20_000_000

// Named sizes are run in increasing order, and are never added to.
pub fn plan(sizes: [InputSize], max_work: Int?) -> Plan {
  if sizes.is_empty() {
    return Plan {
      steps: our_steps(),
      max_work: max_work else default_max_work,
      are_sizes_ours: true,
    }
  }

  var increasing = sizes.sorted()
  increasing.dedup()
  steps = increasing.map(size => Step { size })
  Plan { steps, max_work: max_work else Int.max_value(), are_sizes_ours: false }
}

// Doubles from 1 to 4,096, and then goes back for the sizes below 32 that doubling skipped.
fn our_steps() -> List<Step> {
  doubling = List.filled_by(13, doublings => InputSize(1 << doublings))
  between = List.filled_by(31, at => InputSize(at + 1)).filter(size => not doubling.has(size))
  doubling.map(size => Step { size }) + between.map(size => Step { size, is_between: true })
}

// A solution that's left off after fewer doubling sizes than this gets the sizes between them too.
const enough_doublings = 6

// Whether too few of the doubling sizes are below this one.
pub fn is_early(size: InputSize) -> Bool { size <= 1 << (enough_doublings - 1) }
