import ./spans { Span }

// Something that an instruction asked for, and that the machine can't do. It ends the run.
pub type Fault =
  | outside_local(Span)
  | outside_main(Span)
  | no_such_tag(u32)
  | too_many_copies
  | entry_outside_main(Size, Span)  // A list's entry, counting from 0, and its piece.

pub Fault is Shown {
  fn text(self) -> Text {
    match self {
      :outside_local(span) => "bytes {span} aren't all in the local store"
      :outside_main(span) => "bytes {span} aren't all in main memory"
      :entry_outside_main(entry, span) =>
        "bytes {span}, in entry {entry} of the list, aren't all in main memory"
      :no_such_tag(number) => "there's no tag {number}"
      :too_many_copies => "the queue is full of copies that haven't been waited for"
    }
  }
}
