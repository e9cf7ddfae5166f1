# Notes

## Open questions about the spec
- **Who may open a session?** The spec names no accounts, so anyone who can reach the relay may, up to a quota for each address.
- **Is the link to be encrypted?** The spec says TCP, so it's plain TCP. Whoever can read the traffic can read a token and take that end over.
- **Should sessions survive a restart of the relay?** The spec speaks of the ends dropping, and of memory, so they don't.
- **How long may an end stay away?** The spec doesn't say, but an abandoned session can't keep its memory forever. It's an hour unless the operator chooses otherwise.

## Rules that must always hold
1. I receive the other side's bytes exactly once and in order, however often either of us drops.
2. The end marker comes after the last byte, nothing follows it, and a close that a drop interrupted still finishes.
3. A resume from an impossible position is refused, and my session is as it was.
4. Once my newer connection takes over, my older one can add nothing.
5. The relay never holds more of our bytes than its memory allows. It pauses me, and never drops what it has acknowledged.
6. Other sessions can slow mine down, but can't stop it.
7. Nobody gets into my session without its token.
