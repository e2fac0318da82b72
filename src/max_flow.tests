import random
import ./helpers/samples { job, share, slot }

test "nothing is placed if there are no jobs or no slots" {
  expect solve(Problem { jobs: [job("rust", 1, 2, 3)], slots: [] }, []).is_empty()
  expect solve(Problem { jobs: [], slots: [slot("ada", ["rust"], 1, 4)] }, []).is_empty()
}

test "work is shifted along a chain of editors and days to make room" {
  problem = Problem {
    jobs: [job("go", 1, 1, 4), job("sql", 1, 2, 4), job("rust", 1, 1, 3)],
    slots: [
      slot("ada", ["rust", "go"], 1, 4),
      slot("ben", ["go", "sql"], 1, 4),
      slot("ben", ["go", "sql"], 2, 4),
    ],
  }

  shares = solve(problem, [share(0, 0, 4), share(1, 1, 4)]).sorted_by(it => (it.job, it.slot))
  expect shares == [share(0, 0, 1), share(0, 1, 3), share(1, 1, 1), share(1, 2, 3), share(2, 0, 3)]
}

test "work stays where it is if there's room elsewhere" {
  problem = Problem {
    jobs: [job("rust", 1, 2, 4), job("rust", 1, 2, 4)],
    slots: [slot("ada", ["rust"], 1, 4), slot("ada", ["rust"], 2, 4)],
  }

  expect solve(problem, [share(0, 1, 4)]) == [share(1, 0, 4), share(0, 1, 4)]
}

test "a job stays with its editor, and a new one goes to whoever has the most time" {
  problem = Problem {
    jobs: [job("rust", 1, 2, 5)],
    slots: [slot("ada", ["rust"], 1, 5), slot("ben", ["rust"], 1, 3), slot("ben", ["rust"], 2, 3)],
  }

  expect solve(problem, [share(0, 0, 1)]) == [share(0, 0, 5)]
  expect solve(problem, []) == [share(0, 1, 3), share(0, 2, 2)]
}

// ## Against a model

type Few = Int where 0 <= it <= 3
data SmallJob { is_rust: Bool, first: Few, length: Few, hours: Few }
data SmallSlot { has_rust: Bool, has_go: Bool, day: Few, hours: Few }

fn problem_of(jobs: [SmallJob], slots: [SmallSlot]) -> Problem {
  Problem {
    jobs: jobs.map(it => {
      job(if it.is_rust { "rust" } else { "go" }, it.first, it.first + it.length, it.hours)
    }),
    slots: slots.map(it => {
      var specialties = List<Text>()
      if it.has_rust { specialties.push("rust") }
      if it.has_go { specialties.push("go") }
      slot(specialties.join("+"), specialties, it.day, it.hours)
    }),
  }
}

// By Hall's theorem, what can't be placed is the most by which any set of jobs outweighs the slots
// that it could use. This tries every set, and uses no flow.
fn least_shortage(problem: Problem) -> Int {
  var worst = 0
  for bits in 0..(1 << problem.jobs.size) {
    var chosen = List<allocation.Job>()
    for at, each_job in problem.jobs {
      if (bits >> at) & 1 == 1 { chosen.push(each_job) }
    }

    usable = problem.slots.filter(it => chosen.any(wanted => it.suits(wanted)))
    worst = max(worst, chosen.sum(it => it.hours) - usable.sum(it => it.hours))
  }

  worst
}

fn hours_of(shares: [Share], position: Int) -> Int {
  shares.filter(it => it.job == position).sum(it => it.hours)
}

test "from any starting plan, the shortage is the least possible" (
  jobs: [SmallJob; 4],
  slots: [SmallSlot; 6],
  start: List<(Few, Few, Few)>,
) {
  problem = problem_of(jobs, slots)
  shares = solve(problem, start.map(it => share(it.0, it.1, it.2)))
  expect problem.jobs.sum(it => it.hours) - shares.sum(it => it.hours) == least_shortage(problem)
}

test "a job that asks for more takes no hours from the others, even if it's first" (
  jobs: [SmallJob; 4],
  slots: [SmallSlot; 6],
) {
  var problem = problem_of(jobs, slots)
  before = solve(problem, [])
  problem.jobs[0].hours += 5
  after = solve(problem, before)
  for other in 1..4 { expect hours_of(after, other) == hours_of(before, other) }
}

// Any job may suit any slot here, and each job has a specialty of its own. `holder` is the job that
// has the slot's hours to begin with, if that suits it.
type OneOrTwo = Int where 1 <= it <= 2
data FreeSlot { suits: [Bool; 4], hours: OneOrTwo, holder: Few? }

test "no work is moved if what's added fits in the free hours" (
  wanted: [OneOrTwo; 4],
  slots: [FreeSlot; 6],
) {
  var problem = Problem { jobs: [], slots: [] }, start = List<Share>()
  for at, hours in wanted { problem.jobs.push(job("{at}", 1, 1, hours)) }
  for at, drawn in slots {
    specialties = List.filled_by(4, i => i).filter(i => drawn.suits[i]).map(i => Text("{i}"))
    problem.slots.push(slot("editor {at}", specialties, 1, drawn.hours))
    if drawn.holder is some(holder) and drawn.suits[holder] {
      start.push(share(holder, at, min(drawn.hours, wanted[holder] - hours_of(start, holder))))
    }
  }

  shares = solve(problem, start)
  var added = copy problem
  for at, edit it in added.jobs { it.hours = hours_of(shares, at) - hours_of(start, at) }
  for kept in start { added.slots[kept.slot].hours -= kept.hours }
  if least_shortage(added) > 0 { return }

  for kept in start {
    expect hours_of(shares.filter(it => it.slot == kept.slot), kept.job) >= kept.hours
  }
}

// ## At size

// Each job wants one hour, in a window that overlaps hundreds of others.
fn crowded_problem(job_count: Int, days: Int, seed: u64) -> Problem {
  var rng = random.new(seed), problem = Problem { jobs: [], slots: [] }
  for day in 1..=days { problem.slots.push(slot("ada", ["rust"], day, 4)) }
  for _ in 0..job_count {
    first = rng.below(days)
    problem.jobs.push(job("rust", first - days / 2, first + days / 2, 1))
  }

  problem
}

// If they did, this would run out of the steps that a test may take, so give it no time limit.
test "thousands of short jobs don't each search the whole plan" {
  problem = crowded_problem(8000, 700, each(1, 2))
  expect solve(problem, []).sum(it => it.hours) == 2800
}

// The jobs that have to make way are the last that a search comes to. This counts on steps too.
test "a large job doesn't search the whole plan for each hour that's moved for it" {
  var problem = Problem { jobs: [job("rust", 1, 2000, 2000)], slots: [] }, start = List<Share>()
  for day in 1..=2400 { problem.slots.push(slot("ada", ["rust"], day, 5)) }
  for hour in 0..10_000 {
    start.push(share(problem.jobs.size, hour / 5, 1))
    problem.jobs.push(job("rust", 1, if hour < 8000 { 2000 } else { 2400 }, 1))
  }

  expect solve(problem, start).sum(it => it.hours) == 12_000
}
