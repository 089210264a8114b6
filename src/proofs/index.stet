// Lemmas about joining a shelf's cards.
part of index

proof fn adds_card(scenes: [Scene], ids: [Size], cards: [(Size, Scene)], done: Int) {
  require 0 <= done < cards.size, are_joined(scenes, ids, cards, done)
  require every id in ids { id < cards[done].0 }
  claim are_joined(scenes + [cards[done].1], ids + [cards[done].0], cards, done + 1)
}

proof fn joins_card(
  scenes: [Scene],
  earlier: [Scene],
  ids: [Size],
  cards: [(Size, Scene)],
  done: Int,
) {
  require 0 <= done < cards.size, are_joined(earlier, ids, cards, done), ids.last() == cards[done].0

  spec at = ids.size - 1

  require scenes.size == earlier.size, every i in 0..at { scenes[i] == earlier[i] }
  require are_alike(scenes[at], earlier[at]),
    scenes[at].patches == earlier[at].patches + cards[done].1.patches

  claim are_joined(scenes, ids, cards, done + 1)
}
