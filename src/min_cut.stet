// Confirms that an allocation is a best one, by the max-flow min-cut theorem. This check is proved,
// so the search that feeds it doesn't have to be.
import ./allocation { Problem, Share, given_to, taken_from, total }

// Some of the jobs and some of the slots, marked by position. If every hour that could be placed
// belongs to a marked job or a marked slot, then no allocation places more than their hours.
pub data Cut { jobs: List<Bool>, slots: List<Bool> }

pub fn confirms(problem: Problem, shares: [Share], cut: Cut) -> Bool {
  claim if result { problem.is_best(shares) }

  if not is_allowed(problem, shares) or not cut.covers(problem) { return false }

  prove every other: List<Share> {
    if problem.allows(other) { total(other) <= cut.bound(problem) }
  } by {
    no_allocation_beats_a_cut(problem, other, cut)
  }

  shares.sum(share => share.hours) == cut.hours(problem)
}

fn is_allowed(problem: Problem, shares: [Share]) -> Bool {
  claim if result { problem.allows(shares) }

  Problem { jobs, slots } = problem
  var given = List.filled(jobs.size, 0), taken = List.filled(slots.size, 0)
  for at, share in shares {
    invariant every i in 0..jobs.size { given[i] == given_to(shares[..at], i) }
    invariant every i in 0..slots.size { taken[i] == taken_from(shares[..at], i) }

    if share.job >= jobs.size or share.slot >= slots.size { return false }
    if not slots[share.slot].suits(jobs[share.job]) { return false }
    given[share.job] += share.hours
    taken[share.slot] += share.hours
  }

  for i, job in jobs {
    if given[i] > job.hours { return false }
  }

  for i, slot in slots {
    if taken[i] > slot.hours { return false }
  }

  true
}

spec fn Cut.is_cover(self, problem: Problem) -> Bool {
  @jobs.size == problem.jobs.size
    and @slots.size == problem.slots.size
    and (every j in 0..@jobs.size {
      every s in 0..@slots.size {
        @jobs[j] or @slots[s] or not problem.slots[s].suits(problem.jobs[j])
      }
    })
}

fn Cut.covers(self, problem: Problem) -> Bool {
  claim if result { @is_cover(problem) }

  if @jobs.size != problem.jobs.size or @slots.size != problem.slots.size { return false }
  for j, job in problem.jobs {
    if @jobs[j] { continue }
    for s, slot in problem.slots {
      if not @slots[s] and slot.suits(job) { return false }
    }
  }

  true
}

spec fn Cut.bound(self, problem: Problem) -> Int {
  range_list(0, @jobs.size).sum(i => if @jobs[i] { problem.jobs[i].hours } else { 0 })
    + range_list(0, @slots.size).sum(i => if @slots[i] { problem.slots[i].hours } else { 0 })
}

fn Cut.hours(self, problem: Problem) -> Int {
  require @jobs.size == problem.jobs.size and @slots.size == problem.slots.size
  claim result == @bound(problem)

  var of_jobs = 0, of_slots = 0
  for at, job in problem.jobs {
    invariant of_jobs
      == range_list(0, at).sum(i => if @jobs[i] { problem.jobs[i].hours } else { 0 })

    if @jobs[at] { of_jobs += job.hours }
  }

  for at, slot in problem.slots {
    // The same goes for the slots.
    invariant of_slots
      == range_list(0, at).sum(i => if @slots[i] { problem.slots[i].hours } else { 0 })

    if @slots[at] { of_slots += slot.hours }
  }

  of_jobs + of_slots
}

proof fn no_allocation_beats_a_cut(problem: Problem, shares: [Share], cut: Cut) {
  require cut.is_cover(problem), problem.allows(shares)
  claim total(shares) <= cut.bound(problem)

  every_hour_is_marked(shares, cut)
  marked_jobs_are_bounded(problem, shares, cut.jobs, cut.jobs.size)
  marked_slots_are_bounded(problem, shares, cut.slots, cut.slots.size)
}

proof fn marked_jobs_are_bounded(problem: Problem, shares: [Share], marks: [Bool], count: Size) {
  require problem.allows(shares), count <= marks.size, count <= problem.jobs.size
  claim shares.sum(share => if share.job < count and marks[share.job] { share.hours } else { 0 })
    <= range_list(0, count).sum(i => if marks[i] { problem.jobs[i].hours } else { 0 })

  if count > 0 { marked_jobs_are_bounded(problem, shares, marks, count - 1) }
}

proof fn marked_slots_are_bounded(problem: Problem, shares: [Share], marks: [Bool], count: Size) {
  require problem.allows(shares), count <= marks.size, count <= problem.slots.size
  claim shares.sum(share => if share.slot < count and marks[share.slot] { share.hours } else { 0 })
    <= range_list(0, count).sum(i => if marks[i] { problem.slots[i].hours } else { 0 })

  if count > 0 { marked_slots_are_bounded(problem, shares, marks, count - 1) }
}

proof fn every_hour_is_marked(shares: [Share], cut: Cut) {
  require every share in shares {
    share.job < cut.jobs.size
      and share.slot < cut.slots.size
      and (cut.jobs[share.job] or cut.slots[share.slot])
  }

  claim total(shares)
    <= shares.sum(share => if cut.jobs[share.job] { share.hours } else { 0 })
      + shares.sum(share => if cut.slots[share.slot] { share.hours } else { 0 })
}
