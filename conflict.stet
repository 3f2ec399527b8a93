// The report on a node that has no lookup order.

part proofs/conflict

import ./chain { Fact, find_chain, first_parent_with, is_chain, is_true, parents_are_members }
import ./declared {
  Declaration, declares, has_order, is_declared, order_is_as_declared, order_of, parents_of,
}
import ./names { shown }
import ./node {
  Id, Node, is_family, lists_to_merge, names_of, order_from, order_is_merged, order_is_stored,
  parent_lists,
}
import ./ordering {
  are_below, are_neighbors, comes_before, has_no_repeats, no_order_keeps_a_loop, renamed, swapped,
}
import ./swaps { Exchange, exchanged, find_fixes, is_exchange, is_fix, parents_after }

pub data Conflict {
  node: Text,
  // Each link's `after` is the next one's `before`, and the last leads back to the first, so no
  // order can keep them all.
  chain: List<Link>,
  // Any one of these gives the node and all of its ancestors an order. It's empty if no single swap
  // does.
  swaps: List<Swap>,
}

// One node has to come before another, because of the declaration of `declared_by`.
pub data Link { before: Text, after: Text, declared_by: Text, reason: Reason }

pub type Reason =
  // `declared_by` is `before`, and has `after` as a parent.
  | extends
  // `declared_by` has both as parents, in this order.
  | listed
  // `declared_by` reaches `before` through its parent `first`, and `after` through a later parent,
  // `second`. That settled its own order, which its descendants have to keep.
  | merged(first: Text, second: Text)

// In the parents of `node`, `first` changes places with `second`, which comes right after it.
// `parents` is the whole list once that's done.
pub data Swap { node: Text, first: Text, second: Text, parents: List<Text> }

// Explains why the last member of a family was refused.
pub fn explain(family: [Node]) -> Conflict {
  proved require is_family(family)
  claim result.node == family[family.size - 1].name
  claim every declarations: List<Declaration> {
    if is_declared_in(declarations, family) { is_explained(declarations, result) }
  }

  facts = find_chain(family)
  fixes = find_fixes(family, facts)
  conflict = Conflict {
    node: family[family.size - 1].name,
    chain: facts.map(fact => link_for(family, fact)),
    swaps: fixes.map(exchange => swap_for(family, exchange)),
  }

  prove every declarations: List<Declaration> {
    if is_declared_in(declarations, family) { is_explained(declarations, conflict) }
  } by {
    family_is_as_declared(declarations, family)
    chain_holds(declarations, family, facts, conflict.chain)
    fixes_resolve(declarations, family, fixes, conflict.swaps)
  }

  conflict
}

fn link_for(family: [Node], fact: Fact) -> Link {
  proved require is_family(family), is_true(family, fact)
  claim is_link_for(family, fact, result)

  node = family[fact.by]
  reason: Reason = match fact.cause {
    :extends => :extends
    :listed => :listed
    :merged =>
      :merged(parent_with(family, node, fact.before), parent_with(family, node, fact.after))
  }

  Link {
    before: family[fact.before].name,
    after: family[fact.after].name,
    declared_by: node.name,
    reason,
  }
}

// The first of a node's parents to have this ancestor in its order.
fn parent_with(family: [Node], node: Node, ancestor: Id) -> Text {
  proved require are_below(node.parents, family.size),
    first_parent_with(family, node, ancestor) is not none
  claim is_name_of(family, node, first_parent_with(family, node, ancestor), result)

  parent = node.parents.first_where(each => family[each].order.has(ancestor)) else never
  family[parent].name
}

fn swap_for(family: [Node], exchange: Exchange) -> Swap {
  proved require is_family(family), is_exchange(family, exchange)
  claim is_swap_for(family, exchange, result)

  parents = exchanged(family, exchange).map(parent => family[parent].name)
  Swap {
    node: family[exchange.node].name,
    first: parents[exchange.at + 1],
    second: parents[exchange.at],
    parents,
  }
}

Link is Shown {
  fn text(self) -> Text {
    because = match @reason {
      :extends => "extends {shown(@after)}"
      :listed => "lists {shown(@before)} before {shown(@after)}"
      :merged(first, second) => "lists {route(first, @before)} before {route(second, @after)}"
    }

    "{shown(@before)} comes before {shown(@after)}, because {shown(@declared_by)} {because}"
  }
}

fn route(parent: Str, ancestor: Str) -> Text {
  if parent == ancestor {
    shown(parent)
  } else {
    "{shown(parent)} (which brings in {shown(ancestor)})"
  }
}

Swap is Shown {
  fn text(self) -> Text {
    "in {shown(@node)}, list {shown(@second)} before {shown(@first)}"
  }
}

Conflict is Shown {
  fn text(self) -> Text {
    var text = "{shown(@node)} has no lookup order, since these can't all hold:"
    for link in @chain { text.add("\n  {link}") }
    text.add(match @swaps.size {
      0 => "\nNo single swap of neighboring parents resolves it."
      1 => "\nThis swap resolves it:"
      else => "\nAny one of these swaps resolves it:"
    })

    for swap in @swaps { text.add("\n  {swap}") }
    text
  }
}

// The claims about conflicts are written in these terms.

// The node is at fault, the chain is a loop of true links, and the swaps are just those that work.
pub spec fn is_explained(declarations: [Declaration], conflict: Conflict) -> Bool {
  is_at_fault(declarations, conflict.node)
    and is_loop(conflict.chain)
    and (every link in conflict.chain {
      holds(declarations, link) and is_involved(declarations, conflict.node, link.declared_by)
    })
    and (every swap in conflict.swaps {
      resolves(declarations, conflict.node, swap)
        and is_involved(declarations, conflict.node, swap.node)
    })
    and every swap: Swap {
      if resolves(declarations, conflict.node, swap) { conflict.swaps.has(swap) }
    }
}

// Each link leads to the next, the last leads back to the first, and no node is passed twice.
pub spec fn is_loop(chain: [Link]) -> Bool {
  chain.size > 1
    and has_no_repeats(chain.map(link => link.before))
    and every at, link in chain { link.after == (chain.get(at + 1) else chain[0]).before }
}

// What the link says is true of the declarations.
pub spec fn holds(declarations: [Declaration], link: Link) -> Bool {
  parents = parents_of(declarations, link.declared_by)
  match link.reason {
    :extends => link.declared_by == link.before and parents.has(link.after)
    :listed => comes_before(parents, link.before, link.after)
    :merged(first, second) => comes_before(parents, first, second)
      and order_of(declarations, first).has(link.before)
      and order_of(declarations, second).has(link.after)
      // With nothing between them, and no parent that has both, the order wasn't inherited.
      and are_neighbors(order_of(declarations, link.declared_by), link.before, link.after)
      and every parent in parents {
        not (order_of(declarations, parent).has(link.before)
          and order_of(declarations, parent).has(link.after))
      }
  }
}

// The other is the node itself, or one of its ancestors.
pub spec fn is_involved(declarations: [Declaration], name: Text, other: Text) -> Bool {
  other == name
    or any parent in parents_of(declarations, name) { order_of(declarations, parent).has(other) }
}

// The swap is of two neighbors, and once it's made, the node has an order.
pub spec fn resolves(declarations: [Declaration], name: Str, swap: Swap) -> Bool {
  has_order(with_swap(declarations, swap), name)
    and is_swap_of(swap, parents_of(declarations, swap.node))
}

// Exchanging the swap's two neighbors in these parents gives exactly its list.
pub spec fn is_swap_of(swap: Swap, parents: [Text]) -> Bool {
  any at in 0..parents.size - 1 {
    parents[at] == swap.first
      and parents[at + 1] == swap.second
      and swap.parents == swapped(parents, at)
  }
}

pub spec fn with_swap(declarations: [Declaration], swap: Swap) -> [Declaration] {
  declarations.map(each => if each.name == swap.node {
    Declaration { ..each, parents: swap.parents }
  } else {
    each
  })
}

// The node has no order, though each of its parents has one.
pub spec fn is_at_fault(declarations: [Declaration], name: Str) -> Bool {
  is_declared(declarations, name)
    and not has_order(declarations, name)
    and every parent in parents_of(declarations, name) { has_order(declarations, parent) }
}

pub spec fn is_declared_in(declarations: [Declaration], nodes: [Node]) -> Bool {
  declares(declarations, names_of(nodes), parent_lists(nodes))
}
