// Shares out the hours by maximum flow. Hours flow from each job to the slots that suit it, along
// shortest augmenting paths, so work is only moved when there's no free hour to take instead.
import ./allocation { Problem, Share }
import ./min_cut
import ./min_cut { Cut }

// Keeps as much of `current` as still fits, and then places all that it can. Where there isn't
// enough for everyone, earlier shares are kept first, and earlier jobs are filled first.
pub fn solve(problem: Problem, current: [Share]) -> List<Share> {
  claim problem.is_best(result)

  (shares, cut) = propose(problem, current)
  if not min_cut.confirms(problem, shares, cut) { panic("the flow isn't a maximum") }
  shares
}

fn propose(problem: Problem, current: [Share]) -> (List<Share>, Cut) {
  var flow = Flow(problem)
  for share in current { flow.keep(problem, share) }
  flow.choices = List.filled_by(problem.jobs.size, job => flow.ranked_slots(problem, job))
  flow.pass_full_choices()

  // One pass is enough, since filling a job never opens a path for a job that had none.
  for job in 0..problem.jobs.size {
    flow.fill(job, :new_work)
    flow.fill(job, :all_work)
  }

  (flow.shares(), flow.cut())
}

// The work that a path may move. Nobody has seen the new work yet, so that's tried first.
type Movable = new_work | all_work

type Flow {
  missing: List<Size>,                     // for each job, the hours that it still needs
  choices: List<List<Size>> = [],          // for each job, the slots that suit it, best first
  known_full: List<Size>,                  // for each job, how many of its first choices are full
  free: List<Size>,                        // for each slot, the hours that it has left
  held: List<Map<Size, Size>>,             // for each slot, the hours that each job has of it
  added: Map<(Size, Size), Size> = Map(),  // by job and slot, how many of those are new work
  is_stuck: List<Bool>,                    // for each job, whether it's known to have no path
}

fn Flow.new(problem: Problem) -> Flow {
  Flow {
    missing: problem.jobs.map(job => job.hours),
    known_full: problem.jobs.map(_ => 0),
    free: problem.slots.map(slot => slot.hours),
    held: problem.slots.map(_ => Map<Size, Size>()),
    is_stuck: problem.jobs.map(_ => false),
  }
}

fn Flow.give(edit self, job: Size, slot: Size, hours: Size) {
  @missing[job] -= hours
  @free[slot] -= hours
  @held[slot].get_or_insert(job, 0) += hours
}

fn Flow.take_back(edit self, job: Size, slot: Size, hours: Size) {
  @missing[job] += hours
  @free[slot] += hours
  left = @hours_held(job, slot) - hours
  if left > 0 { @held[slot][job] = left } else { _ = @held[slot].swap_remove(job) }
  if edit @added.get((job, slot)) is some(added) { added -= min(added, hours) }
}

fn Flow.hours_held(self, job: Size, slot: Size) -> Size { @held[slot].get(job) else 0 }

fn Flow.hours_to_move(self, job: Size, slot: Size, movable: Movable) -> Size {
  match movable {
    :new_work => @added.get((job, slot)) else 0
    :all_work => @hours_held(job, slot)
  }
}

fn Flow.keep(edit self, problem: Problem, share: Share) {
  Share { job, slot, .. } = share
  hours = min(share.hours, min(@missing[job], @free[slot]))
  if hours > 0 and problem.slots[slot].suits(problem.jobs[job]) { @give(job, slot, hours) }
}

// A book is best checked by few people. So it goes to the editors who already have it, and then to
// whoever has the most time for it.
fn Flow.ranked_slots(self, problem: Problem, job: Size) -> List<Size> {
  var by_editor = Map<Text, List<Size>>()
  for at, slot in problem.slots {
    if slot.suits(problem.jobs[job]) { by_editor.get_or_insert(slot.editor_id, []).push(at) }
  }

  by_editor.values()
    .sorted_by(slots => {
      is_new = not problem.jobs[job].editor_ids.has(problem.slots[slots[0]].editor_id)
      (is_new, -slots.sum(slot => @hours_held(job, slot)), -slots.sum(slot => @free[slot]))
    })
    .flat_map(slots => slots)
}

// If a search of all the work finds no free hour, then no job that it reached has a path to one, or
// ever will. Later searches skip those, or each short job would search the whole plan again.
fn Flow.fill(edit self, job: Size, movable: Movable) {
  while @missing[job] > 0 and not @is_stuck[job] {
    found = @search([job], movable, @is_stuck)
    path = found.path() else {
      if movable is :all_work { @is_stuck = found.has_reached_job }
      return
    }

    @augment(path, movable)
    @pass_full_choices()
  }
}

// A path never leaves a slot with more free hours than it had, so a full one stays full.
fn Flow.pass_full_choices(edit self) {
  for job, edit count in @known_full {
    while @choices[job].get(count) is some(slot) and @free[slot] == 0 { count += 1 }
  }
}

// The best of a job's slots that has a free hour.
fn Flow.free_choice(self, job: Size) -> Size? { @choices[job].get(@known_full[job]) }

// One step of an augmenting path. The job takes hours in a slot, and gives up as many in another,
// unless it's the job that is being filled.
data Move { job: Size, from: Size?, to: Size }

// The path begins at a free slot, so each move makes room for the next.
fn Flow.augment(edit self, path: [Move], movable: Movable) {
  var hours = @free[path[0].to]
  for move in path {
    hours = min(hours, match move.from {
      some(slot) => @hours_to_move(move.job, slot, movable)
      none => @missing[move.job]
    })
  }

  for move in path {
    if move.from is some(slot) { @take_back(move.job, slot, hours) }
    @give(move.job, move.to, hours)
    @added.get_or_insert((move.job, move.to), 0) += hours
  }
}

// What a breadth-first search reached. `moves` has the move into each full slot that it came to,
// and `last_move` is into a free one.
type Search { has_reached_job: List<Bool>, moves: List<Move?>, last_move: Move? = none }

// The `skipped` jobs count as reached from the start. This stops as soon as it reaches a job that
// has a free slot, without first going through the slots of all those that are waiting.
fn Flow.search(self, jobs: [Size], movable: Movable, skipped: List<Bool>) -> Search {
  var found = Search { has_reached_job: skipped, moves: List.filled(@free.size, none) }

  var waiting = Deque<(Size, Size?)>()
  for job in jobs {
    if @free_choice(job) is some(to) {
      return Search { ..found, last_move: Move { job, from: none, to } }
    }

    found.has_reached_job[job] = true
    waiting.push_back((job, none))
  }

  while waiting.pop_front() is some((job, from)) {
    for slot in @choices[job] {
      if found.moves[slot] is not none { continue }
      found.moves[slot] = Move { job, from, to: slot }

      for holder, _ in @held[slot] {
        if found.has_reached_job[holder] or @hours_to_move(holder, slot, movable) == 0 { continue }
        if @free_choice(holder) is some(to) {
          return Search { ..found, last_move: Move { job: holder, from: slot, to } }
        }

        waiting.push_back((holder, slot))
        found.has_reached_job[holder] = true
      }
    }
  }

  found
}

fn Search.path(self) -> List<Move>? {
  var path: List<Move> = [try @last_move]
  while path.last()?.from is some(slot) {
    path.push(@moves[slot] else panic("a path only has slots that were reached"))
  }

  path
}

fn Flow.shares(self) -> List<Share> {
  var shares = List<Share>()
  for slot, held in @held {
    for job, hours in held { shares.push(Share { job, slot, hours }) }
  }

  shares
}

// The slots that the unfilled jobs can reach are all full, and the jobs that they can't reach have
// all their hours. That needs a search that runs to its end, and this one does. A search only stops
// early if it finds a path to a free hour, and `propose` has left none for any unfilled job. If one
// were left, the flow wouldn't be a maximum, so min_cut would refuse it whatever the cut.
fn Flow.cut(self) -> Cut {
  jobs: List<Size> = List.filled_by(@missing.size, job => job)
  found =
    @search(jobs.filter(job => @missing[job] > 0), :all_work, List.filled(@missing.size, false))
  Cut {
    jobs: found.has_reached_job.map(is_reached => not is_reached),
    slots: found.moves.map(move => move is not none),
  }
}
