import ./measures { least_length, length_of }
import ./samples { GridWires }

test "a wire's own path is a shortest one, however nearly another is as short" (
  offsets: [samples.SmallCapacity; 9],
  wires: GridWires,
) {
  // The pegs are almost in line, so the ways between two differ by hundredths of a millimetre.
  pegs = List.filled_by(9, peg => "p{peg} {peg * 1000} {offsets[peg]}")
  channels = List.filled_by(8, peg => "p{peg} p{peg + 1} 99")
    + List.filled_by(5, peg => "p{peg} p{peg + 4} 99")
  board = Board.parse(samples.placed_board_file(pegs, channels, []))
  legs = wires.map(wire => wire.leg())
  rooms = board.channels.map(channel => channel.capacity)
  :fits(plan) =
    Job { board, group: Group { legs }, rooms }.lay(:shortest_paths) else panic("there's room")
  for i, leg in legs {
    expect least_length(board, leg.from, leg.to, _ => true)
      == length_of(board, plan.routes[i].channels)
  }
}
