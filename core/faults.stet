import ./spans { Span }

// Something that an instruction asked for, and that the machine can't do. It ends the run.
pub type Fault = outside_local(Span) | too_many_copies

pub Fault is Shown {
  fn text(self) -> Text {
    match self {
      :outside_local(span) => "bytes {span} aren't all in the local store"
      :too_many_copies => "the queue is full of copies that haven't been waited for"
    }
  }
}
