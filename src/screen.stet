// The boards that one client has been sent. A shout names the one that was on its screen, which
// may be an old one if the client is slow or someone is dragging.
import ./state { Board }

const max_boards = 10_000  // That's nearly three minutes of dragging, at 60 moves a second.

pub type Screen { boards: Deque<Frozen<Board>> = Deque() }

pub fn Screen.new() -> Screen { Screen {} }

pub fn Screen.show(edit self, board: Frozen<Board>) {
  if @boards.size >= max_boards { @boards.pop_front() }
  @boards.push_back(board)
}

pub fn Screen.latest(self) -> Int? { @boards.last()?.number }

pub fn Screen.find(self, number: Int) -> Frozen<Board>? {
  for i in reverse 0..@boards.size {
    if @boards[i].number == number { return @boards[i] }
  }

  none
}
