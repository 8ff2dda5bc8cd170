// Looks for better pairings away from the quick diff. That diff counts tokens, whatever their size,
// so it can follow a block's commas or short numbers and lead away from the lines that are alike.

part of search

// Tries a few likely pairs of lines, wherever they are. If those do better, alone or with some of
// the `first` pairings, the block is searched again along them.
fn improved(take first: Chosen, job: Job) -> Chosen {
  proved require not job.tries_every_pair()
  proved require first.is_sound(job), first.is_plain(job)
  claim result.is_sound(job), result.is_plain(job)
  claim beats_obvious(result.worth, job)

  (rows, columns) = (job.block.removed.size, job.block.added.size)
  likely = steps_at(likely_pairs(job), job)
  steps = first.steps + likely
  prove every each: Pairing {
    if is_obvious(each, job) { steps.has(step_of(each, job)) }
  } by {
    obvious_is_offered(each, job)
  }

  chain = chains.heaviest(steps, rows, columns)
  proof heaviest_beats_obvious(gain_of(chain), steps, job)
  if worth_of(chain) <= first.worth { return first }

  along = Corridor(rows, columns, job.reach, () => chain.map(step => (step.row, step.column)))
  prove is_chain_in(along, chain, job)
  choose(job, along, [])
}

// Pairs each old line with the new line of the same number, with its only copy, and with the line
// that its first tokens seem to have gone to.
fn likely_pairs(job: Job) -> List<(Size, Size)> {
  claim every pair in result {
    pair.0 < job.block.removed.size and pair.1 < job.block.added.size
  }

  claim every row in 0..job.block.removed.size {
    every column in 0..job.block.added.size {
      is_copy = landmarks.are_only_copies(
        scan.trimmed(job.block.removed),
        row,
        scan.trimmed(job.block.added),
        column,
      )
      if row == column or is_copy { result.has((row, column)) }
    }
  }

  Block { removed, added, .. } = job.block
  in_place = List.filled_by(min(removed.size, added.size), at => (Size(at), Size(at)))
  copies = landmarks.only_copies(scan.trimmed(removed), scan.trimmed(added))
  (before, after) = (Side(removed), Side(added))
  var followed = sides.lines_of(landmarks.followed_tokens(before, after), before, after)
  followed.dedup_by(pair => pair.0)
  in_place + copies + followed
}

// Returns every offer that starts at one of these pairs of lines.
fn steps_at(pairs: [(Size, Size)], job: Job) -> List<Step> {
  proved require every pair in pairs {
    pair.0 < job.block.removed.size and pair.1 < job.block.added.size
  }

  claim every step in result { is_offered(step, job) }
  claim has_offers_at(result, pairs, job)

  var steps = List<Step>()
  for done, (row, column) in pairs {
    invariant every step in steps { is_offered(step, job) }
    invariant has_offers_at(steps, pairs[..done], job)

    choices = choices_at(job, row, column)
    if choices.single is some(offer) { steps.push(Step { row, column, offer }) }
    if choices.longer is some(offer) { steps.push(Step { row, column, offer }) }
  }

  steps
}
