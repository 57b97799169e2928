// The boards that one client has been sent. A shout names the one that was on its screen, which
// may be an old one if the client is slow or someone is dragging.
import ./state { Board }

const max_boards = 10_000  // That's nearly three minutes of dragging, at 60 moves a second.

pub type Screen { boards: Deque<Frozen<Board>> = Deque() }

pub fn Screen.new() -> Screen { Screen {} }

pub fn Screen.show(edit self, board: Frozen<Board>) {
  claim @has_added(old self, board)

  if @boards.size >= max_boards { @boards.pop_front() }
  @boards.push_back(board)
}

// It remembers only boards that were shown, and forgets only the oldest of too many.
pub spec fn Screen.has_added(self, earlier: Screen, board: Frozen<Board>) -> Bool {
  before = earlier.boards.items()
  @boards.items() == before[(if before.size >= 10_000 { 1 } else { 0 })..] + [board]
}

pub fn Screen.latest(self) -> Int? { @boards.last()?.number }

pub fn Screen.find(self, number: Int) -> Frozen<Board>? {
  claim if result is some(board) { board.number == number and @boards.has(board) }
  claim (result is none) == @boards.all(board => board.number != number)

  for i in reverse 0..@boards.size {
    if @boards[i].number == number { return @boards[i] }
  }

  none
}
