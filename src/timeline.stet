// The record of a run: all that happened to each node, in order.
import ./clash { Clash }
import ./node { NodeId }
import ./order { Instruction, SharedOrder }
import ./scenario { Change }

// A large run has millions of these, so the rare, large cases are kept behind pointers.
pub type Happening =
  | issued(SharedOrder)  // A room applies its own order as it issues it.
  | applied(SharedOrder)
  | held(SharedOrder)
  | ignored(SharedOrder)
  | reported(Clash)
  | changed(Frozen<Change>)         // any event of the scenario but an order
  | skipped(Frozen<Change>)         // The scenario asked it of a node that was down.
  | lost(Frozen<Instruction>)       // A room crashed before it had saved its own new order.
  | crashed_on_save(unsaved: Size)  // any other crash while saving

pub data Entry { at: Duration, node: NodeId, what: Happening }
