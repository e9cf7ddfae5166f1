// What each request does to a session, as README.md and NOTES.md give it.
//
// Only claims use this. Each rule gives the whole of the session afterward, so whatever it doesn't
// mention stays as it was. It calls none of the code that it judges, and has to stay that way.
import ./refusal { Refusal }
import ./session { Presence }
import ./token { Token }
import ./wire { Message }

// One direction of a pipe.
pub spec data Flow {
  bytes: List<u8>,  // All that the sender has contributed.
  is_ended: Bool,
  acked: Int,
  cursor: Int,
  furthest: Int,
  limit: Int,
  wanted: Int,
  reserve: Int,
}

// One end of a pipe.
pub spec data Party {
  presence: Presence,
  token: Token?,
  holder: Int?,
  outgoing: Flow,
  is_owed_ack: Bool,
  was_sent_done: Bool,
}

// A whole session, seen from one of its ends.
pub spec data View { source: u64, invitation: Token, me: Party, peer: Party }

pub spec fn Flow.is_delivered(self) -> Bool { @is_ended and @acked == @bytes.size + 1 }

pub spec fn View.is_done(self) -> Bool {
  @me.outgoing.is_delivered() and @peer.outgoing.is_delivered()
}

// Why a message on this connection is refused, or none if it has to be accepted.
pub spec fn View.message_refusal(self, connection: Int, message: Message) -> Refusal? {
  if @me.holder != connection { return :replaced }
  sent = @me.outgoing
  match message {
    :segment(:data(at, bytes)) => {
      if at > sent.bytes.size { return :bad_position }
      if sent.is_ended and at + bytes.size > sent.bytes.size { return :bad_position }
      if at + bytes.size > sent.limit { :over_limit } else { none }
    }
    :segment(:end(at)) => if at != sent.bytes.size { :bad_position } else { none }
    :ack(position) => if position > @peer.outgoing.furthest { :bad_position } else { none }
    :want(_) | :ping => none
    :bye => if @is_done() { none } else { :not_done }
  }
}

pub spec fn View.after_message(self, message: Message) -> View {
  var next = self
  match message {
    :segment(:data(at, bytes)) => {
      overlap = max(min(@me.outgoing.bytes.size - at, bytes.size), 0)
      next.me.outgoing.bytes = @me.outgoing.bytes + bytes[overlap..]
      next.me.is_owed_ack = true
    }
    :segment(:end(_)) => {
      next.me.outgoing.is_ended = true
      next.me.is_owed_ack = true
    }
    :ack(position) => {
      next.peer.outgoing.acked = max(@peer.outgoing.acked, position)
      next.peer.outgoing.cursor = max(@peer.outgoing.cursor, position)
    }
    :want(position) => next.me.outgoing.wanted = position
    :ping => next.me.is_owed_ack = true
    :bye => next.me.presence = :said_bye
  }

  next
}
