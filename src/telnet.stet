// A telnet client may ask for an option at any time. The relay has none, and ignores the request.

// A request is FF, then WILL, WON'T, DO or DON'T, and then the option.
pub fn without_requests(bytes: [u8]) -> List<u8> {
  var kept = List<u8>(), at = 0
  while at < bytes.size {
    if bytes[at..] is [0xff, 0xfb..=0xfe, _, ..] {
      at += 3
    } else {
      kept.push(bytes[at])
      at += 1
    }
  }

  kept
}
