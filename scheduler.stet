// Decides which lift each crane should make next. Sharing the track is left to the director.

import ./layout { Place, Side, Slot }
import ./orders { Lift, Purpose }
import ./placement { Load }
import ./terms/cancellations { is_oldest_with }
import ./terms/containers {
  any_harmless, buries, buries_needlessly, digs_for_nothing, exposed, holds_request, is_legal,
  is_quiet,
}
import ./terms/cranes { avoids_far_end }
import ./terms/quiet_spells {
  any_stageable, covers_later, has_none_later, is_next_staging, stageable, unstages,
}
import ./terms/turns {
  awaits_turn, can_start, has_none_older, is_next_step, is_oldest, keeps_clear, next_crane,
  next_purpose, waiting_since,
}
import ./yard { Stack, Yard, room_to_dig, room_to_store, waits_for_older_work }

// What a lift is for, with what decides its turn.
pub type Priority =
  | work(Int)  // The ticket of the arrival or the request.
  | staging
  | tidying(Int)  // When the container that it uncovers is due.

// Work goes first, by its ticket. Then comes staging, and then tidying, by its due time.
pub fn Priority.goes_before(self, other: Priority) -> Bool {
  match (self, other) {
    (:work(mine), :work(theirs)) | (:tidying(mine), :tidying(theirs)) => mine < theirs
    (:work(_), _) | (:staging, :tidying(_)) => true
    (:staging | :tidying(_), _) => false
  }
}

// The lift that a crane would make next, if it had the track.
pub data Proposal { crane: Side, lift: Lift, priority: Priority }

fn Proposal.new(load: Load, purpose: Purpose, to: Place, priority: Priority) -> Proposal {
  lift = Lift { purpose, container_id: load.container.id, from: load.from, to }
  Proposal { crane: load.crane, lift, priority }
}

// The next step of an arrival or a request, before a destination has been chosen.
data Job { load: Load, purpose: Purpose, ticket: Int }

// A top container that covers one that's due sooner, at `covered_due`.
data Cover { load: Load, covered_due: Int }

// The job's container can be lifted, and needs moving for the reason that the job gives.
spec fn is_needed(yard: Yard, job: Job) -> Bool {
  entry = exposed(yard, job.load.from) else return false
  if entry.container != job.load.container { return false }
  if job.purpose is :store { return job.load.from == :transfer(job.load.crane) }

  :stack(slot) = job.load.from else return false
  match job.purpose {
    :store | :tidy | :stage => false
    :dig => holds_request(yard.stacks[slot]) and yard.stacks[slot].entries.size >= 2
    :hand_over => holds_request(yard.stacks[slot]) and placement.has_handover_place(yard)
    :deliver => entry.pickup is some(pickup) and pickup.side == job.load.crane
  }
}

// The job is the next step of the work that's waiting at its place, and has that work's ticket.
spec fn is_next(yard: Yard, job: Job) -> Bool {
  waiting_since(yard, job.load.from) == job.ticket
    and next_crane(yard, job.load.from) == job.load.crane
    and next_purpose(yard, job.load.from) == job.purpose
}

// The next step of the oldest work falls to this crane. That step can always be taken.
pub spec fn has_oldest_job(yard: Yard, crane: Side) -> Bool {
  waiting_jobs(yard).min_by(job => job.ticket)?.load.crane == crane
}

spec fn ticket_of(proposal: Proposal?) -> Int? {
  if proposal?.priority is some(:work(ticket)) { ticket } else { none }
}

// Whatever a crane takes on is as old as any work that it could start. It only takes on nothing,
// when there's such work, if the other crane has the oldest.
spec fn passes_none_over(yard: Yard, crane: Side, taken: Int?) -> Bool {
  every place: Place {
    if can_start(yard, place) and next_crane(yard, place) == crane {
      match taken {
        some(ticket) => waiting_since(yard, place) is some(since) and ticket <= since
        none => has_oldest_job(yard, crane.other())
      }
    }
  }
}

// Whenever there's real work, at least one crane has a proposal.
pub proof fn work_has_a_proposal(yard: Yard) {
  claim is_quiet(yard) or has_oldest_job(yard, :sea) or has_oldest_job(yard, :land)
}

// Returns the ticket of the oldest work, and the crane that its next lift falls to.
pub fn oldest_work(yard: Yard) -> (Int, Side)? {
  claim every place: Place {
    if is_oldest(yard, place) {
      result is some((ticket, crane))
        and waiting_since(yard, place) == ticket
        and next_crane(yard, place) == crane
    }
  }

  oldest = try waiting_jobs(yard).min_by(job => job.ticket)
  (oldest.ticket, oldest.load.crane)
}

// While the oldest work has the ticket `reassigned`, nothing is proposed for any other.
pub fn propose(yard: Yard, crane: Side, reassigned: Int?) -> Proposal? {
  claim if result is some(proposal) { proposal.crane == crane and is_legal(yard, proposal.lift) }
  claim if result is some(proposal) { avoids_far_end(crane, proposal.lift) }
  claim if result is some(proposal) { not buries_needlessly(yard, proposal.lift) }
  claim if result is some(proposal) { (proposal.lift.purpose is :tidy | :stage) == is_quiet(yard) }
  claim if has_oldest_job(yard, crane) { result is not none }
  claim if result is some(proposal) and not is_quiet(yard) {
    is_next_step(yard, crane, proposal.lift)
      and waiting_since(yard, proposal.lift.from) == ticket_of(proposal)
  }

  claim passes_none_over(yard, crane, ticket_of(result))
  claim if result is some(proposal) and has_oldest_job(yard, crane) {
    has_none_older(yard, proposal.lift.from)
  }

  claim if result is some(proposal) { keeps_clear(yard, crane, proposal.lift.from) }
  claim if result is some(proposal) {
    every place: Place {
      not is_oldest_with(yard, place, reassigned) or proposal.lift.from == place
    }
  }

  claim if result is some(proposal) and buries(yard, proposal.lift) {
    has_none_older(yard, proposal.lift.from)
  }

  claim (result?.lift.purpose == :stage)
    == (crane is :land and is_quiet(yard) and any_stageable(yard))
  claim if result is some(proposal) and proposal.lift.purpose is :stage {
    is_next_staging(yard, proposal.lift)
  }

  claim if result is some(proposal) and is_quiet(yard) { not unstages(yard, proposal.lift) }
  claim if result is some(proposal) and proposal.lift.purpose is :tidy {
    covers_later(yard, proposal.lift)
  }

  if yard.has_work() { return propose_work(yard, crane, reassigned) }
  propose_staging(yard, crane) else propose_tidying(yard, crane)
}

// Returns whether a lift has come to bury a request needlessly, since it was ordered. Either
// there's a harmless place now, or it's a dig that would no longer uncover a request.
pub fn is_outdated(yard: Yard, lift: Lift) -> Bool {
  proved require is_legal(yard, lift)
  claim result == (buries_needlessly(yard, lift) or digs_for_nothing(yard, lift))

  :stack(slot) = lift.to else return false
  yard.stacks[slot].is_wanted()
    and (is_unneeded_dig(yard, lift) or placement.has_harmless_place(yard))
}

fn is_unneeded_dig(yard: Yard, lift: Lift) -> Bool {
  proved require is_legal(yard, lift)

  lift.purpose is :dig and lift.from is :stack(slot) and not yard.stacks[slot].covers_request()
}

fn propose_work(yard: Yard, crane: Side, reassigned: Int?) -> Proposal? {
  job = try next_job(yard, crane, reassigned)
  Proposal.new(job.load, job.purpose, try destination(yard, job), :work(job.ticket))
}

// Returns the oldest job that a crane can start.
fn next_job(yard: Yard, crane: Side, reassigned: Int?) -> Job? {
  claim if result is some(job) { job.load.crane == crane and is_needed(yard, job) }
  claim if result is some(job) { is_next(yard, job) and not awaits_turn(yard, job.load.from) }
  claim if has_oldest_job(yard, crane) {
    result is some(job) and has_none_older(yard, job.load.from)
  }

  claim if result is some(job) { keeps_clear(yard, crane, job.load.from) }
  claim if result is some(job) {
    every place: Place {
      not is_oldest_with(yard, place, reassigned) or job.load.from == place
    }
  }

  claim if result is some(job) {
    has_oldest_job(yard, crane) or any_harmless(yard) or job.purpose is :deliver
  }

  claim passes_none_over(yard, crane, result?.ticket)

  jobs = waiting_jobs(yard)
  oldest = try jobs.min_by(job => job.ticket)
  proof if awaits_turn(yard, oldest.load.from) and exposed(yard, oldest.load.from) is some(entry) {
    waits_for_older_work(yard, oldest.load.from, entry, oldest.ticket)
  }

  if oldest.load.crane == crane { return oldest }
  if oldest.ticket == reassigned { return none }

  // The other crane is to fetch from this one's half, but the job comes back to this one if a
  // handover place opens. If both took newer work meanwhile, it could always be the busy one's.
  if oldest.load.from is :stack(slot) and yard.layout.half(slot.bay) == crane { return none }

  // Only the oldest job may bury a requested container, and the others wait for a harmless place.
  // Otherwise two cranes could go on burying each other's containers forever.
  has_place = placement.has_harmless_place(yard)
  jobs
    .filter(job => job.load.crane == crane and is_ready(yard, job, has_place))
    .min_by(job => job.ticket)
}

// Returns whether a job that isn't the oldest can start. The oldest never has to wait for its turn
// in a ship's plan, since a ship requests its containers in that order.
fn is_ready(yard: Yard, job: Job, has_place: Bool) -> Bool {
  if job.purpose is :deliver { not yard.stowage.is_early(job.load.container.id) } else { has_place }
}

// Returns a job for each end that has an arrival, and for each stack that has a request.
fn waiting_jobs(yard: Yard) -> List<Job> {
  claim every job in result { is_needed(yard, job) and is_next(yard, job) }
  claim every place: Place {
    waiting_since(yard, place) is none or any job in result { job.load.from == place }
  }

  claim result.is_empty() == is_quiet(yard)

  can_hand_over = placement.has_handover_place(yard)
  yard.stacks.filter_map((slot, stack) => pickup_job(yard, slot, stack, can_hand_over))
    + Side.all.filter_map(side => arrival_job(yard, side))
}

fn arrival_job(yard: Yard, side: Side) -> Job? {
  arrival = try yard.queue(side).first()
  load = Load { crane: side, container: arrival.entry.container, from: :transfer(side) }
  Job { load, purpose: :store, ticket: arrival.ticket }
}

// Whatever is on top has to move first, so it takes the ticket of the stack's oldest request. If
// it's requested too, it goes on its own way out, and is only put aside if its turn hasn't come.
fn pickup_job(yard: Yard, slot: Slot, stack: Stack, can_hand_over: Bool) -> Job? {
  oldest = try stack.oldest_pickup()
  top = try stack.entries.last()
  half = yard.layout.half(slot.bay)
  (crane, purpose) = match top.pickup {
    none => (half else oldest.side, Purpose.dig)
    some(pickup) if half == pickup.side.other() and can_hand_over => {
      (pickup.side.other(), Purpose.hand_over)
    }
    some(pickup) if oldest.ticket < pickup.ticket and yard.stowage.is_early(top.container.id) => {
      (half else oldest.side, Purpose.dig)
    }
    // Without a handover place, a crane fetches from the other half. Waiting for one could take
    // forever, since the handover bays of a crowded block are full of stored containers.
    some(pickup) => (pickup.side, Purpose.deliver)
  }

  Job {
    load: Load { crane, container: top.container, from: :stack(slot) },
    purpose,
    ticket: oldest.ticket,
  }
}

fn destination(yard: Yard, job: Job) -> Place? {
  proved require is_needed(yard, job)
  claim result is not none

  if job.purpose is :store {
    proof room_to_store(yard)
  }

  if job.purpose is :dig and job.load.from is :stack(slot) {
    proof room_to_dig(yard, slot)
  }

  if job.purpose is :deliver { return :transfer(job.load.crane) }
  if job.purpose is :hand_over { return :stack(try placement.handover_place(yard, job.load)) }
  :stack(try placement.resting_place(yard, job.load))
}

fn propose_staging(yard: Yard, crane: Side) -> Proposal? {
  proved require is_quiet(yard)

  load = try next_to_stage(yard, crane)
  Proposal.new(load, :stage, :stack(try placement.stage_place(yard, load)), :staging)
}

// Of the containers that can be staged, the one that's due latest goes first, so that they pile up
// in loading order.
fn next_to_stage(yard: Yard, crane: Side) -> Load? {
  proved require is_quiet(yard)
  claim if result is some(load) {
    load.crane == crane and load.from is :stack(slot) and stageable(yard, slot) == load.container
  }

  claim (result is not none) == (crane is :land and any_stageable(yard))
  claim if result is some(load) { has_none_later(yard, load.container.due) }

  if crane is :sea or yard.stowage.is_empty() { return none }

  sea_due = try placement.latest_due(yard, :sea_half)
  yard.stacks
    .filter_map((slot, stack) => load_to_stage(yard, slot, stack, sea_due))
    .max_by(load => load.container.due)
}

fn load_to_stage(yard: Yard, slot: Slot, stack: Stack, sea_due: Int) -> Load? {
  if yard.layout.is_in_sea_half(slot) { return none }

  container = (try stack.entries.last()).container
  if not yard.stowage.has(container.id) or container.due > sea_due { return none }

  Load { crane: :land, container, from: :stack(slot) }
}

fn propose_tidying(yard: Yard, crane: Side) -> Proposal? {
  proved require is_quiet(yard)

  Cover { load, covered_due } = try next_to_tidy(yard, crane)
  slot = try placement.tidy_place(yard, load, covered_due)
  Proposal.new(load, :tidy, :stack(slot), :tidying(covered_due))
}

// Returns what covers the soonest container on a crane's side. If that has no better place, nor has
// what covers any later one.
fn next_to_tidy(yard: Yard, crane: Side) -> Cover? {
  claim if result is some(Cover { load, covered_due }) {
    load.crane == crane
      and load.from is :stack(slot)
      and exposed(yard, load.from)?.container == load.container
      and yard.stacks[slot].soonest_due() == covered_due
  }

  var covers = yard.stacks.filter_map((slot, stack) => cover_to_tidy(yard, crane, slot, stack))

  // A staged container has fewer places than the others, so it mustn't hold them up if it has none.
  if not yard.stowage.is_empty() {
    sea_due = placement.latest_due(yard, :sea_half)
    covers.retain(cover => {
      not placement.is_staged(yard, cover.load)
        or (sea_due is some(due) and due > cover.covered_due)
    })
  }

  covers.min_by(cover => cover.covered_due)
}

fn cover_to_tidy(yard: Yard, crane: Side, slot: Slot, stack: Stack) -> Cover? {
  if yard.layout.nearer_side(slot.bay) != crane { return none }

  container = (try stack.entries.last()).container
  covered_due = stack.soonest_due()
  if container.due <= covered_due { return none }

  Cover { load: Load { crane, container, from: :stack(slot) }, covered_due }
}
