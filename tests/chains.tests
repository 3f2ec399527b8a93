import lineage { Declaration, Link }
import ./model
import ./samples { conflict_in, declare, each_random_node }

fn chain(declarations: Str) -> List<Text> {
  conflict = conflict_in(declare(declarations)) else panic("no conflict")
  conflict.chain.map(link => "{link}")
}

test "two parents disagree" {
  expect chain("X; Y; A: X Y; B: Y X; C: A B") == [
    "X comes before Y, because A lists X before Y",
    "Y comes before X, because B lists Y before X",
  ]
}

test "a parent is listed before its own descendant" {
  expect chain("O; A: O; B: A; C: O B") == [
    "O comes before B, because C lists O before B",
    "B comes before A, because B extends A",
    "A comes before O, because A extends O",
  ]
}

test "three distant ancestors clash, though no two of them do" {
  expect chain("X; Y; Z; A: X Y; B: Y Z; C: Z X; D: A; E: D B; F: E C") == [
    "X comes before Y, because A lists X before Y",
    "Y comes before Z, because B lists Y before Z",
    "Z comes before X, because C lists Z before X",
  ]
}

test "the parents that are listed in between are left out" {
  expect chain("M; X; Y; A: X M Y; B: Y X; C: A B") == [
    "X comes before Y, because A lists X before Y",
    "Y comes before X, because B lists Y before X",
  ]
}

test "an order that a merge settled is traced to the declaration that broke the tie" {
  expect chain("X; Y; A: X; P: A Y; Q: Y X; R: P Q") == [
    "X comes before Y, because P lists A (which brings in X) before Y",
    "Y comes before X, because Q lists Y before X",
  ]
}

test "a merged link names both of the parents that bring its nodes in" {
  expect chain("X; Y; S; A: S X; B: S Y; P: A B; Q: Y X; R: P Q") == [
    "X comes before Y, because P lists A (which brings in X) before B (which brings in Y)",
    "Y comes before X, because Q lists Y before X",
  ]
}

test "a node that only inherited an order isn't blamed for it" {
  expect chain("X; Y; A: X; B: X; P: A Y; D: B P; Q: Y X; R: D Q") == [
    "X comes before Y, because P lists A (which brings in X) before Y",
    "Y comes before X, because Q lists Y before X",
  ]
}

fn is_true(declarations: [Declaration], link: Link) -> Bool {
  parents = model.parents_of(declarations, link.declared_by)
  match link.reason {
    :extends => link.declared_by == link.before and parents.has(link.after)
    :listed => model.lists_before(declarations, link.declared_by, link.before, link.after)
    :merged(first, second) => {
      order = known_order(declarations, link.declared_by)
      model.lists_before(declarations, link.declared_by, first, second)
        and order.find(link.before) is some(at)
        and order.get(at + 1) == link.after
        and not parents.any(parent => {
          Set.of(known_order(declarations, parent)).has_all(Set.of([link.before, link.after]))
        })
        and known_order(declarations, first).has(link.before)
        and known_order(declarations, second).has(link.after)
    }
  }
}

fn known_order(declarations: [Declaration], name: Str) -> List<Text> {
  model.order_of(declarations, name) else panic("only the refused node lacks an order")
}

test "a chain is a loop of true links, from the node and its ancestors" (seed: u64) {
  each_random_node(seed, (accepted, declaration) => {
    all = accepted + [declaration]
    conflict = conflict_in(all) else return
    links = conflict.chain
    expect conflict.node == declaration.name
    expect links.size >= 2 and Set.of(links.map(link => link.before)).size == links.size

    ancestors = model.ancestors_of(all, conflict.node)
    for at, link in links {
      expect link.after == links[(at + 1) % links.size].before
      expect link.declared_by == conflict.node or ancestors.has(link.declared_by)
      expect is_true(all, link)
    }
  })
}

// Whether the `:extends` and `:listed` links of a node and its ancestors form a loop by themselves.
fn has_written_loop(declarations: [Declaration], name: Str) -> Bool {
  family = model.ancestors_of(declarations, name).keys() + [Text(name)]

  // Each member gets as its "parents" all that it has to precede.
  var links = family.map(each => {
    Declaration { name: each, parents: model.parents_of(declarations, each) }
  })

  for member in family {
    parents = model.parents_of(declarations, member)
    for edit link in links {
      if parents.find(link.name) is some(at) { link.parents.extend(parents[at + 1..]) }
    }
  }

  model.has_cycle(links)
}

test "a merged link appears just when the other two kinds don't explain the conflict" (seed: u64) {
  each_random_node(seed, (accepted, declaration) => {
    all = accepted + [declaration]
    conflict = conflict_in(all) else return
    has_merged = conflict.chain.any(link => link.reason is :merged(_, _))
    expect has_merged == not has_written_loop(all, conflict.node)
  })
}

test "a loop of written links is shown, even if one with a merged link is shorter" {
  expect chain("X; Y; Z; W; A: X; P: A Y; Q: Y X; S: X Z; T: Z W; U: W Y; R: P Q S T U") == [
    "X comes before Z, because S lists X before Z",
    "Z comes before W, because T lists Z before W",
    "W comes before Y, because U lists W before Y",
    "Y comes before X, because Q lists Y before X",
  ]
}

test "the random declarations reach every kind of link" {
  var extends = 0, listed = 0, merged = 0
  for seed in 0..100 {
    each_random_node(u64(seed), (accepted, declaration) => {
      conflict = conflict_in(accepted + [declaration]) else return
      extends += conflict.chain.count(link => link.reason is :extends)
      listed += conflict.chain.count(link => link.reason is :listed)
      merged += conflict.chain.count(link => link.reason is :merged(_, _))
    })
  }

  expect extends >= 20 and listed >= 20 and merged >= 20
}
