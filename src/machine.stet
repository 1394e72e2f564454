// A node and its disk. Only this module can run the node, and it saves each step before anyone else
// sees it, so nothing can be sent or reported that a crash would make the node forget.
import random
import ./call { Call }
import ./clash { Clash }
import ./ledger { is_history }
import ./node { Message, Node, NodeId, Roster, Step, clashes_to_report }
import ./order { Instruction, OrderId, SharedOrder }

pub type Input =
  | poll_timer
  | restart  // The node starts again from the disk, whether or not it was down.
  | back_in_range
  | message(from: NodeId, Message)
  | instruction(Instruction)
  | call(Call)

// What a crash while saving cost.
pub type Loss =
  | own_order(Instruction)  // No other node has it, so it's gone for good.
  | received(count: Size)   // These can be fetched again. There are none if all were saved.

// What a machine did. All of `step.applied` is already on its disk.
pub data Outcome {
  step: Step = Step {},
  clashes: List<Clash> = [],  // It hasn't reported these before.
  loss: Loss? = none,         // This is none unless it crashed while saving.
}

pub type Machine {
  pub readonly id: NodeId,
  pub readonly roster: Roster,
  pub readonly node: Node?,                   // This is none while the machine is down.
  pub readonly disk: List<SharedOrder> = [],  // Only this survives a crash.
  will_crash_on_save: Bool = false,
  // The clashes that its controllers have been told of, which a crash can't take back.
  reported: ProofOnly<List<Clash>> = proof_only([]),
  reported_count: Size = 0,
}
  // Through any crashes, no order takes effect early or twice, and none is lost once it has.
  claim is_history(@disk, @roster.room_count)
  claim every method { (old @disk).is_prefix_of(@disk) }
  claim every method { @id == old @id and @roster == old @roster }

  // A running node has applied exactly what's on its disk, and has reported all its clashes.
  claim if @node is some(node) {
    node.id == @id
      and node.roster == @roster
      and node.applied() == @disk
      and node.holds_nothing_ready()
      and node.clashes() == @reported
  }

  // No clash is reported twice, and a restart will find those that were reported first.
  claim @reported.all_distinct(found => found) and @reported.size == @reported_count
  claim @reported.is_prefix_of(clashes_to_report(@roster.is_room(@id), @disk))

pub fn Machine.new(id: NodeId, roster: Roster) -> Machine {
  claim result.id == id and result.roster == roster
  claim result.node is not none and result.disk.is_empty()

  Machine { id, roster, node: Node.start(id, roster, []) }
}

pub spec fn Machine.has_saved(self, id: OrderId) -> Bool {
  any saved in @disk { saved.id == id }
}

// Runs the node for one step, and saves it. An order takes effect at the moment that it's saved.
// `luck` decides how much of a save is kept, if the machine crashes during it.
pub fn Machine.handle(edit self, input: Input, edit luck: random.Rng) -> Outcome {
  claim @disk == old @disk + result.step.applied
  claim @reported == old @reported + result.clashes
  claim every sent in result.step.sends { sent.message.only_carries(@disk) }

  // The node does get the orders in a message.
  claim if input is :message(_, message) and @node is some(node) {
    every order: SharedOrder {
      if message.carries(order) { node.has_heard(order.id) }
    }
  }

  // A restart brings the node up, saves nothing, and polls every other room.
  claim if input is :restart {
    @node is some(node) and result.step == Step { sends: node.poll_every_room() }
  }

  // A running node that's back in range polls every other room, and keeps its place in the turns.
  claim if input is :back_in_range and old @node is some(node) {
    result.step.sends == node.poll_every_room() and identical(@node, old @node)
  }

  // A bus that stays running saves all that it's read out, and a call puts nothing on the air.
  claim if input is :call(call) and old @node is some(before) and @node is not none {
    if call.suits(@roster.room_count, before.board.ledger.clock()) {
      every order in call.orders { @has_saved(order.id) }
    }
  }

  claim if input is :call(call) and old @node is some(before) {
    if call.foresees(@roster.room_count, before.heard()) {
      every order in @disk { call.goal.has(order.id) }
    }
  }

  claim if input is :call(_) { result.step.sends.is_empty() }

  // A running room saves the order that it's given, or else says that it lost it.
  claim if input is :instruction(given) and old @node is not none {
    result.loss == :own_order(given)
      or (result.step.applied.first() is some(order)
        and order.id.room == @id
        and order.trip == given.trip
        and order.action == given.action)
  }

  // Nothing else is called lost, and a lost order leaves nothing on the disk.
  claim if result.loss is some(:own_order(lost)) {
    input == :instruction(lost) and @disk == old @disk and @node is none
  }

  // It only goes down if it was set to, and a machine that's down says nothing.
  claim if old @node is not none and not old @will_crash_on_save { @node is not none }
  claim if @node is none { result.step.sends.is_empty() and result.clashes.is_empty() }

  if input is :restart {
    @crash()
    @node = Node.start(@id, @roster, @disk)
  }

  edit node = @node else return Outcome {}
  step = match input {
    :poll_timer => node.poll()
    :restart | :back_in_range => Step { sends: node.poll_every_room() }
    :message(from, message) => node.receive(from, message)
    :instruction(instruction) => node.issue(instruction)
    :call(call) => node.answer_call(call)
  }

  if @will_crash_on_save and not step.applied.is_empty() {
    // This can't call `crash`, since the node is ahead of the disk until it's dropped.
    @node = none
    @will_crash_on_save = false
    return @save_as_it_crashes(step.applied, input, edit luck)
  }

  proof reports_stay_first(@reported, @roster.is_room(@id), @disk, step.applied)
  @disk.extend(step.applied)

  // After a restart, these are the clashes that it had saved but not yet reported.
  clashes = copy node.clashes()[@reported_count..]
  @reported_count = node.clashes().size
  @reported = proof_only(@reported + clashes)
  Outcome { step, clashes }
}

// Anything from none of the orders to all of them reaches the disk, and nothing is sent.
fn Machine.save_as_it_crashes(
  edit self,
  orders: [SharedOrder],
  input: Input,
  edit luck: random.Rng,
) -> Outcome {
  proved require @node is none, is_history(@disk + orders, @roster.room_count)

  saved = orders[..luck.between(0, orders.size)]

  // Wherever the save stops, the node can be restarted from the disk.
  proof ledger.a_history_can_be_cut(@disk + saved, @disk + orders, @roster.room_count)
  proof reports_stay_first(@reported, @roster.is_room(@id), @disk, saved)
  @disk.extend(saved)
  loss: Loss = match input {
    :instruction(instruction) if saved.is_empty() => :own_order(instruction)
    else => :received(orders.size - saved.size)
  }

  Outcome { step: Step { applied: copy saved }, loss }
}

pub fn Machine.crash(edit self) {
  claim @node is none and @disk == old @disk and @reported == old @reported

  @node = none
  @will_crash_on_save = false
}

pub fn Machine.crash_on_next_save(edit self) {
  claim @disk == old @disk and @reported == old @reported

  @will_crash_on_save = true
}

// The clashes that have been reported still come first, whatever more is saved.
proof fn reports_stay_first(
  reported: [Clash],
  is_room: Bool,
  disk: [SharedOrder],
  saved: [SharedOrder],
) {
  require reported.is_prefix_of(clashes_to_report(is_room, disk))
  claim reported.is_prefix_of(clashes_to_report(is_room, disk + saved))

  // The reports begin the disk's list of clashes, which begins the longer disk's.
  clash.later_orders_only_add_clashes(disk, disk + saved)
  prefix_on(reported, clashes_to_report(is_room, disk), clashes_to_report(is_room, disk + saved))
}
