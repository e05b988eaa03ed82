// Shows that a batch only finishes when all of its tasks have, for any number of workers.
//
// The deques, the backlog and the board are the real ones. Each method is one step of one worker,
// so the claims hold however the workers interleave. A `require` says when a worker may take that
// step, and worker/ or conduct.stet claims the same of the real workers.

import ../backlog { LockedBacklog }
import ../board { LockedBoard, Report }
import ../deques { LockedDeque }
import ../ring { Capacity, Ring }

const leader = 0

pub type Member {
  deque: LockedDeque<Int>,
  is_in_batch: Bool = false,
  in_hand: Size = 0,          // tasks that it's running or carrying
  has_stored: Bool = false,   // since it last found its deque empty
  has_stocked: Bool = false,  // since it last found the backlog empty
  was_dealt: Bool = false,    // since the leader last found its deque empty
}

pub type Pool {
  members: List<Member>,
  backlog: LockedBacklog<Int>,
  board: LockedBoard<Int>,
  is_dealing: Bool = false,
  last_to_stock: Size = 0,
  pub readonly unfinished: Size = 0,  // roots and children that haven't run to their end
} where last_to_stock < members.size
  // No task is lost or made up.
  claim @unfinished
    == @members.sum(member => member.in_hand + member.deque.tasks.size) + @backlog.tasks.size

  // Every task is the concern of some worker that's still in the batch.
  claim @board.joined == @members.count(member => member.is_in_batch)
  claim every worker, member in @members {
    (member.is_in_batch or (member.in_hand == 0 and not member.has_stored))
      and (member.is_in_batch or not member.has_stocked or (worker == leader and @is_dealing))
      and (member.deque.tasks.size == 0 or member.has_stored or member.was_dealt)
      and (not member.was_dealt or @is_dealing or @members[leader].is_in_batch)
  }
  claim not @is_dealing or @board.joined == 0
  claim @backlog.tasks.is_empty() or @members[@last_to_stock].has_stocked

fn Member.is_clear(self) -> Bool { @in_hand == 0 and not @has_stored and not @has_stocked }

pub fn Pool.new(workers: Size, capacity: Capacity, backlog_capacity: Size) -> Pool {
  require workers > 0

  Pool {
    members: List.filled_by(workers, _ => Member { deque: LockedDeque<Int>.new(capacity) }),
    backlog: LockedBacklog<Int>.new(backlog_capacity),
    board: LockedBoard<Int>.new(),
  }
}

fn Pool.has_joined(self, worker: Size) -> Bool {
  worker < @members.size and @members[worker].is_in_batch
}

pub fn Pool.deal(edit self, owner: Size, roots: [Int]) {
  require @board.joined == 0

  @is_dealing = true
  @unfinished += @members[owner].deque.deal(owner, roots)
  @members[owner].was_dealt = true
}

// The leader stocks the roots that it didn't deal, and learns how many of them fitted.
pub fn Pool.stock_roots(edit self, roots: [Int]) -> Size {
  require @board.joined == 0

  // An earlier batch has left nothing there, so they have all of the room.
  claim if not old @members[leader].has_stocked { result == min(roots.size, @backlog.capacity) }

  count = @backlog.stock(roots)
  @is_dealing = true
  @unfinished += count
  @members[leader].has_stocked = true
  @last_to_stock = leader
  count
}

pub fn Pool.open(edit self) {
  @board.open(Frozen.of(0))
  @members[leader].is_in_batch = true
  @is_dealing = false
}

// Returns true if the worker is told that no batch is under way.
pub fn Pool.join(edit self, worker: Size) -> Bool {
  require not @has_joined(worker)
  claim if result and not @is_dealing { @unfinished == 0 }

  has_joined = @board.join() is :joined(_)
  @members[worker].is_in_batch = has_joined
  not has_joined
}

// Returns true if that finishes the batch.
pub fn Pool.leave(edit self, worker: Size) -> Bool {
  require @has_joined(worker), @members[worker].is_clear()
  require worker != leader or @members.all(member => not member.was_dealt)
  claim if result { @unfinished == 0 }

  @members[worker].is_in_batch = false
  @board.leave(Report {}) is not none
}

// The worker is given a child, or a root that wasn't dealt or stocked before the batch opened.
pub fn Pool.spawn(edit self, worker: Size) {
  require @has_joined(worker)

  @members[worker].in_hand += 1
  @unfinished += 1
}

pub fn Pool.finish_task(edit self, worker: Size) {
  @members[worker].in_hand -= 1
  @unfinished -= 1
}

pub fn Pool.push(edit self, worker: Size, task: Int) {
  require @has_joined(worker)

  edit member = @members[worker]
  if member.deque.push(worker, task) is not none { member.in_hand -= 1 }
  member.has_stored = true
}

pub fn Pool.unload(edit self, worker: Size, edit loot: Ring<Int>) {
  require @has_joined(worker)

  edit member = @members[worker]
  member.in_hand -= loot.size
  _ = member.deque.unload(worker, edit loot)
  member.has_stored = true
}

pub fn Pool.pop(edit self, worker: Size, is_oldest: Bool) {
  require @has_joined(worker)

  edit member = @members[worker]
  task = if is_oldest { member.deque.pop_oldest(worker) } else { member.deque.pop(worker) }
  if task is not none {
    member.in_hand += 1
  } else {
    member.has_stored = false
    if worker == leader { member.was_dealt = false }
  }
}

pub fn Pool.steal(edit self, worker: Size, victim: Size, edit loot: Ring<Int>) {
  require @has_joined(worker), loot.size == 0

  @members[victim].deque.steal_half(victim, edit loot)
  @members[worker].in_hand += loot.size
  if worker == leader and loot.size == 0 { @members[victim].was_dealt = false }
}

pub fn Pool.stock(edit self, worker: Size, tasks: [Int]) {
  require @has_joined(worker)

  count = @backlog.stock(tasks)
  if count == 0 { return }
  @members[worker].in_hand -= count
  @members[worker].has_stocked = true
  @last_to_stock = worker
}

pub fn Pool.draw(edit self, worker: Size, edit loot: Ring<Int>) {
  require @has_joined(worker), loot.size == 0

  @backlog.draw(edit loot)
  @members[worker].in_hand += loot.size
  if loot.size == 0 { @members[worker].has_stocked = false }
}
