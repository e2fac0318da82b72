// The problem that the planner solves, and what a right answer is. Nothing here knows of the store.
import time { Date }

// The hours that one book still needs. `editor_ids` are those who have worked on it or were to.
pub data Job {
  specialty: Text,
  first_day: Date,
  last_day: Date,
  hours: Size,
  editor_ids: Set<Text> = Set(),
}

// The hours that one editor has on one day.
pub data Slot { editor_id: Text, specialties: List<Text>, day: Date, hours: Size }

pub data Problem { jobs: List<Job>, slots: List<Slot> }

// Some of a slot's hours, given to a job. Each is named by its position in the Problem, and a list
// of shares is an allocation.
pub data Share { job: Size, slot: Size, hours: Size }

pub fn Slot.suits(self, job: Job) -> Bool {
  job.first_day <= @day <= job.last_day and @specialties.has(job.specialty)
}

pub spec fn total(shares: [Share]) -> Int { shares.sum(share => share.hours) }

pub spec fn given_to(shares: [Share], job: Int) -> Int {
  shares.sum(share => if share.job == job { share.hours } else { 0 })
}

pub spec fn taken_from(shares: [Share], slot: Int) -> Int {
  shares.sum(share => if share.slot == slot { share.hours } else { 0 })
}

// Every share suits its job, no job gets more than it needs, and no slot gives more than it has.
pub spec fn Problem.allows(self, shares: [Share]) -> Bool {
  (every share in shares {
    share.job < @jobs.size
      and share.slot < @slots.size
      and @slots[share.slot].suits(@jobs[share.job])
  })
    and (every i in 0..@jobs.size { given_to(shares, i) <= @jobs[i].hours })
    and (every i in 0..@slots.size { taken_from(shares, i) <= @slots[i].hours })
}

// No allocation at all places more hours than this one.
pub spec fn Problem.is_best(self, shares: [Share]) -> Bool {
  @allows(shares)
    and (every other: List<Share> {
      if @allows(other) { total(other) <= total(shares) }
    })
}

// What a best allocation leaves a job short of can't be placed, unless another job gives up hours.
pub proof fn shortage_is_exact(problem: Problem, best: List<Share>, other: List<Share>, job: Int) {
  require problem.is_best(best), problem.allows(other), 0 <= job < problem.jobs.size
  require every i in 0..problem.jobs.size { i == job or given_to(other, i) >= given_to(best, i) }
  claim given_to(other, job) <= given_to(best, job)

  jobs = range_list(0, problem.jobs.size)
  total_by_job(best, problem.jobs.size)
  total_by_job(other, problem.jobs.size)
  sum_le(jobs.without(job), i => given_to(best, i), i => given_to(other, i))
  sum_without(jobs, job, i => given_to(best, i))
  sum_without(jobs, job, i => given_to(other, i))
}

// The hours of the first `count` jobs can be added up share by share, or job by job.
proof fn total_by_job(shares: [Share], count: Size) {
  claim shares.sum(share => if share.job < count { share.hours } else { 0 })
    == range_list(0, count).sum(i => given_to(shares, i))

  if count > 0 { total_by_job(shares, count - 1) }
}
