// Plans for the tests of the modules that put the comparisons in order.
import ./candidates { Candidate }
import ./stretches { StretchId }
import ./survey { Plan }

// The earlier stretches that one chose, each with how many of its 8 samples they share.
pub type Links = List<(StretchId, Size)>

// Returns a plan for each stretch, which takes 100 bytes of a pool.
pub fn plans_for(choices: [Links]) -> List<Plan> {
  choices.map(links => {
    chosen = links.map(((stretch, shared)) => Candidate { stretch, shared })
    Plan.new(chosen, sample_count: 8, pool_size: 100, may_repeat_itself: false)
  })
}

// Links a stretch to earlier ones that have all of its samples.
pub fn strong_links(chosen: [StretchId]) -> Links { chosen.map(stretch => (stretch, Size(8))) }
