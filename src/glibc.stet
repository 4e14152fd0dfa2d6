// glibc's two parsers of IPv4 addresses. glibc.c answers the port.

// Each gives the address with its first byte highest, or none if it refuses the text.
pub port Glibc {
  // Takes only four decimal numbers, with no padding.
  inet_pton(text: Str) readonly -> u32?

  // Also takes octal, hexadecimal, fewer than four numbers, and anything after a space.
  inet_aton(text: Str) readonly -> u32?
}
