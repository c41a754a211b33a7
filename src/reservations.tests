import concurrency_check { Call, Timing }
import cores
import ./samples { board_of }

fn three_channels() -> Board { board_of(["a0 b0 5", "b0 c0 4", "c0 d0 5"]) }

with Segments = empty_segments(three_channels())

test "a route that doesn't fit in one channel claims none" {
  expect not reserve(0, Map.of_pairs([(0, 5), (1, 5), (2, 5)]))
  expect rooms(three_channels()) == [5, 4, 5]
}

test "a route is claimed in every channel, and freed from every channel" {
  loads: Loads = Map.of_pairs([(0, 4), (1, 4)])
  expect reserve(7, loads)
  expect rooms(three_channels()) == [1, 0, 5]
  expect fills(three_channels()).map(fill => fill.share_of(7)) == [4, 4, 0]
  release(7, loads)
  expect rooms(three_channels()) == [5, 4, 5]
}

// Any two of these overlap, and the one that goes backward would deadlock naive locking.
table Route | channels: [Size] | area: Int {
  left      | [0, 1]           | 2
  right     | [1, 2]           | 2
  backward  | [2, 1, 0]        | 3
  ends      | [0, 2]           | 3
}

fn Route.loads(self) -> Loads { Map.of(@channels, channel => (channel, @area)) }

type Request = reserve(Route) | release(Route) | read_rooms | read_fills
type Answer = reserved(Bool) | released | rooms(List<Int>)
type Requests = List<Request> where it.size <= 4

fn perform(board: Board, request: Request) -> Answer {
  match request {
    :reserve(route) => :reserved(reserve(Int(route), route.loads()))
    :release(route) => {
      release(Int(route), route.loads())
      :released
    }
    :read_rooms => :rooms(rooms(board).map(room => Int(room)))
    :read_fills => :rooms(fills(board).map(fill => fill.capacity - fill.used))
  }
}

// The model is just the routes that are on the board.
fn model_rooms(laid: [Route]) -> List<Int> {
  var spare: List<Int> = [5, 4, 5]
  for route in laid {
    for channel in route.channels { spare[channel] -= route.area }
  }

  spare
}

fn model_answer(edit laid: List<Route>, request: Request) -> Answer {
  match request {
    :reserve(route) => {
      fits = model_rooms(laid + [route]).all(room => room >= 0)
      if fits { laid.push(route) }
      :reserved(fits)
    }
    :release(route) => {
      laid.retain(other => other != route)
      :released
    }
    :read_rooms | :read_fills => :rooms(model_rooms(laid))
  }
}

fn expect_some_order_explains(callers: [List<Request>]) {
  board = three_channels()
  calls = concurrency_check.merge(cores.map(callers, requests => {
    requests.map(request => concurrency_check.call(request, Timing {}, r => perform(board, r)))
  }))

  expect calls.all(call => call.result is not none)
  expect concurrency_check.find_violation(
    List<Route>(),
    calls,
    (edit laid, call) => call.result == model_answer(edit laid, call.request),
  ) is none
}

test "concurrent claims, rip-ups and reads match some order" (
  a: Requests,
  b: Requests,
  c: Requests,
) {
  expect_some_order_explains([a, b, c])
}

test "a reader and two rivals for the same channels match some order" {
  simulate(only: [], () => expect_some_order_explains([
    [:reserve(:backward), :release(:backward), :reserve(:left)],
    [:reserve(:ends), :reserve(:right), :release(:ends)],
    [:read_rooms, :read_fills, :read_rooms, :read_fills],
  ]))
}
