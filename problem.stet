// The reasons that a call is refused. A refused call changes nothing in the grid.

pub type Problem = bad_shape | too_large

Problem is Shown {
  fn text(self) -> Text {
    match self {
      :bad_shape => "a grid and its tiles need sizes of 1 or more, and a halo of 0 or more"
      :too_large => "the tiles and their halos would have more than 2^48 cells"
    }
  }
}
