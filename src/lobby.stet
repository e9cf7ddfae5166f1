// Keeps count of the open connections, and decides which gives way when there are too many.
//
// These methods edit the state in place, so a panic in one would end every session.
must only panic explicitly

import net
import sorted { SortedMap }
import ./session { ConnectionNumber }

pub shared port Connections = Lobby { arrive, seat, depart }

// A connection that has to be closed, to make room.
pub type Eviction = closing(net.ConnId) | waiting(net.ConnId)

pub type Lobby {
  capacity: Size,
  waiting: SortedMap<ConnectionNumber, net.ConnId> = SortedMap(),  // They haven't resumed.
  seated: Map<ConnectionNumber, net.ConnId> = Map(),

  // The relay has hung up on these, but a caller that keeps sending can hold one open for seconds.
  // Nothing says when one is gone, so it stays here until its place is needed.
  closing: Deque<net.ConnId> = Deque(),
}
  claim @waiting.is_valid()
  claim @waiting.size + @seated.size + @closing.size <= @capacity
  claim every method { @capacity == old @capacity }

  // A connection that has resumed keeps its place until it departs.
  claim every method except [depart] {
    every number, _ in old @seated { @seated.has(number) }
  }

pub fn Lobby.new(capacity: Size) -> Lobby { Lobby { capacity } }

// Lets a connection in, and returns the one that it displaces.
pub fn Lobby.arrive(edit self, number: ConnectionNumber, socket: net.ConnId) -> Eviction? {
  spec was = (old @waiting).entries()
  spec is_newest = every entry in was { entry.key < number }
  claim identical(@seated, old @seated)
  claim if is_newest {
    (result is none) == (old @waiting.size + old @seated.size + old @closing.size < @capacity)
  }

  // A newcomer gets in unless ends that have resumed take every place.
  claim if is_newest and @seated.size < @capacity { @waiting.has(number) }

  // Those that are closing go first, and then the oldest that hasn't resumed.
  claim match result {
    some(:closing(ended)) => old @closing.size > 0 and ended == (old @closing)[0]
    some(:waiting(oldest)) => old @closing.size == 0
      and (not is_newest or oldest == if was.is_empty() { socket } else { was[0].value })
    none => true
  }

  _ = @waiting.put(number, socket)
  if @waiting.size + @seated.size + @closing.size <= @capacity { return none }
  if @closing.pop_front() is some(ended) { return :closing(ended) }
  oldest = @waiting.pop_first() else panic("the newcomer itself is waiting")
  :waiting(oldest.value)
}

// Notes that a connection has resumed.
pub fn Lobby.seat(edit self, number: ConnectionNumber) {
  claim not @waiting.has(number)
  claim if (old @waiting).has(number) { @seated.has(number) }

  if @waiting.remove(number) is some(socket) { @seated[number] = socket }
}

// Notes that the relay has finished with a connection.
pub fn Lobby.depart(edit self, number: ConnectionNumber) {
  claim not @seated.has(number)
  claim every other, _ in old @seated { other == number or @seated.has(other) }

  socket = @seated.swap_remove(number) else @waiting.remove(number) else return
  @closing.push_back(socket)
}
