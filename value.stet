// What an answer gives for one unknown.

pub type Value<N, R> = node(N) | relation(R)

pub fn Value.as_node<N: Copy + Owned, R>(self) -> N? {
  if self is :node(node) { node } else { none }
}

pub fn Value.as_relation<N, R: Copy + Owned>(self) -> R? {
  if self is :relation(relation) { relation } else { none }
}

pub Value<N: Shown, R: Shown> is Shown {
  fn text(self) -> Text {
    match self {
      :node(node) => "{node}"
      :relation(relation) => "{relation}"
    }
  }
}

// A variant has no order of its own. An unknown is of one kind in every answer, so only one of
// these lists decides.
pub fn sort_key<N: Copy + Owned, R: Copy + Owned>(value: Value<N, R>) -> (List<N>, List<R>) {
  match value {
    :node(node) => ([node], [])
    :relation(relation) => ([], [relation])
  }
}
