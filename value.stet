// What an answer gives for one unknown.

pub type Value<N, R> = node(N) | relation(R)

pub fn Value.as_node<N: Copy + Owned, R>(self) -> N? {
  if self is :node(node) { node } else { none }
}

pub fn Value.as_relation<N, R: Copy + Owned>(self) -> R? {
  if self is :relation(relation) { relation } else { none }
}

pub Value<N: Shown, R: Shown> is Shown {
  fn text(self) -> Text {
    match self {
      :node(node) => "{node}"
      :relation(relation) => "{relation}"
    }
  }
}

// An unknown is of one kind in all of a question's answers, so a node never meets a relation here.
internal fn Value.is_before<N: Ordered, R: Ordered>(self, other: Value<N, R>) -> Bool {
  match self {
    :node(a) => other is :node(b) and a < b
    :relation(a) => other is not :relation(b) or a < b
  }
}
