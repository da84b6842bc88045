// Reads what a client types, a line at a time.
//
// A telnet client may ask for an option at any point, by the byte FF, then WILL, WON'T, DO or
// DON'T, and then the option. The relay has none, so it leaves these requests out, though they
// count toward the line's limit.
import tasks
import server/listener

// This doesn't count the line's ending, which is LF or CR LF.
pub const max_size = 1_024

pub const max_silence = 5m

pub type Reader {
  skipped: Size = 0,  // The bytes of this line that `skip_lone_requests` has thrown away.
}

pub fn Reader.new() -> Reader { Reader {} }

// Returns the next line, or none if there isn't one yet. It stops waiting once `has_news` is true,
// which it tests whenever `news` is woken.
pub fn Reader.read(
  edit self,
  edit connection: listener.Connection,
  is_signed_in: Bool,
  news: tasks.Notify,
  has_news: concurrent nonblocking fn() -> Bool,
) -> List<u8>? {
  // A player may go a long while between lines. TCP keepalive drops a dead connection.
  connection.idle_timeout = if is_signed_in { forever } else { max_silence }
  connection.read_timeout = max_silence
  connection.mark_idle()  // A shutdown doesn't wait for a connection that is between requests.

  limit = max_size - @skipped
  line = connection.read_line_or(limit, news, has_news) catch :idle {
    if not is_signed_in or not @skip_lone_requests(edit connection) { fail listener.EndReason.idle }
    return none
  }

  typed = as_typed(try line, connection.had_crlf, limit)
  @skipped = 0
  typed
}

// The listener takes any bytes for the start of a line, but option requests alone don't begin one.
// Returns false if there's more than that.
fn Reader.skip_lone_requests(edit self, edit connection: listener.Connection) -> Bool {
  if not connection.buffered().chunks(3).all(it => it is [0xff, 0xfb..=0xfe, _]) { return false }
  @skipped += connection.buffered_size()
  connection.skip(connection.buffered_size())
  true
}

// Takes the option requests out of a line, whose ending the listener has already taken off.
fn as_typed(line: [u8], had_crlf: Bool, limit: Int) -> List<u8> {
  var typed = List<u8>(), at = 0, is_cr_an_option = false
  while at < line.size {
    is_cr_an_option = had_crlf and line[at..] is [0xff, 0xfb..=0xfe]
    if is_cr_an_option or line[at..] is [0xff, 0xfb..=0xfe, _, ..] {
      at += 3
    } else {
      typed.push(line[at])
      at += 1
    }
  }

  if had_crlf and not is_cr_an_option { return typed }

  // A request may have come between the ending's CR and its LF.
  if typed.strip_suffix("\r") is some(text) { return copy text }
  if is_cr_an_option and line.size + 1 > limit { fail listener.EndReason.too_long }
  typed
}
