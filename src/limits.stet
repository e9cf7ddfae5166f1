// The operator's limits, and how the memory is divided among streams.
must not panic

import ./backlog { block_size }

// Each of a session's streams may waste two blocks, and the session has its own record.
const session_overhead = 4 * block_size + 1024

pub type Memory = Int where 0 <= it <= 1 << 40
pub type SessionCount = Int where 1 <= it <= 100_000

pub data Limits {
  memory: Memory,  // How many unacknowledged bytes all streams together may hold.
  max_sessions: SessionCount,
  max_sessions_per_address: SessionCount,
  max_absence: Duration,
  connections: Size,  // How many the process can hold at once.
} where 4 * max_sessions <= memory

// The room that a stream always has, whatever the others do. Half of the memory is set aside for
// this, in equal parts for both streams of every session that there could be.
pub fn Limits.reserve(self) -> Memory {
  claim result >= 1 and 2 * result * @max_sessions <= @memory / 2
  claim 4 * (result + 1) * @max_sessions > @memory  // It's as large as that allows.

  @memory / (4 * @max_sessions)
}

// The other half is lent to the streams that ask for more.
pub fn Limits.pool(self) -> Memory {
  claim 0 <= @memory - 2 * result <= 1

  @memory / 2
}

// The connections that are kept for takeovers and newcomers. That's an eighth of them, or up to
// half in a relay so small that an eighth wouldn't cover a few callers arriving together.
fn Limits.spare_connections(self) -> Size {
  max(@connections.ceil_div(8), min(@connections.ceil_div(2), 16))
}

// How many sessions may exist at once, when each needs two connections.
pub fn Limits.sessions_that_fit(self) -> Size {
  claim result <= @max_sessions and 8 * 2 * result <= 7 * @connections

  // No more would fit, with an eighth of the connections spare, or else 16 of them.
  claim result == @max_sessions
    or 8 * 2 * (result + 1) > 7 * @connections
    or 2 * (result + 1) > @connections - 16

  min(@max_sessions, (@connections - @spare_connections()) / 2)
}

// How many connections may be open before one has to give way. The listener turns callers away when
// it has none left, so half of the spare ones are for those that arrive while room is being made.
pub fn Limits.lobby_capacity(self) -> Size {
  // Ends that have resumed can't fill the lobby.
  claim @sessions_that_fit() == 0 or 2 * @sessions_that_fit() < result

  @connections - @spare_connections() / 2
}

// Roughly what the process needs for its sessions when they're all full.
pub fn Limits.footprint(self) -> Size { @memory + @sessions_that_fit() * session_overhead }
