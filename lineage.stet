// Flattens a graph of ordered parents into one lookup order for each node, by C3 merging.
//
// This file defines a hierarchy, and each job that's done with one has a part of its own. Their
// claims are written in the terms in terms/, and the lemmas behind them are in proofs/.

pub module

// A mistake in the declarations has to come back as a Problem, and never as a crash.
must not panic

part building, lookups, reading, edits, mending, report, comparison, shortcuts
part terms/hierarchy, terms/building, terms/edits, terms/mending, terms/report
part proofs/lineage, proofs/edits, proofs/mending, proofs/comparison, proofs/shortcuts

import ./conflict { is_declared_in, is_explained, is_swap_of, with_swap }
import ./cycles { depth_first, is_cycle }
import ./declared {
  a_bad_parent_leaves_no_order, a_cycle_has_no_order, extend_in_a_cycle, has_order,
  have_different_names, is_declared, is_sorted_by_name, order_is_as_declared, order_of, parents_of,
}
import ./merge { keeps_all }
import ./names { all_shown, shown }
import ./node {
  Id, Node, family_of, has_no_repeated_ids, is_sound, linearize, lists_to_merge, names_of,
  order_is_stored, parent_lists, stays_sound,
}
import ./ordering {
  are_below, comes_before, has_no_repeats, has_twice, is_ascending, keeps, renamed,
}

pub type Conflict = conflict.Conflict
pub type Declaration = declared.Declaration
pub type Link = conflict.Link
pub type Reason = conflict.Reason
pub type Swap = conflict.Swap

// A set of nodes, each of which has a lookup order.
pub type Hierarchy { nodes: List<Node>, ids: Map<Text, Id> }
  claim every id in 0..@nodes.size { is_sound(@nodes, id) }
  claim every id, node in @nodes { @ids.get(node.name) == id }
  claim every name, id in @ids { 0 <= id < @nodes.size and @nodes[id].name == name }

pub fn Hierarchy.new() -> Hierarchy { Hierarchy { nodes: [], ids: Map() } }

fn Hierarchy.names(self, ids: [Id]) -> List<Text> {
  proved require are_below(ids, @nodes.size)

  ids.map(id => @nodes[id].name)
}
