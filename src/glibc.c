// The C side of glibc.stet.
#define _DEFAULT_SOURCE
#include "stet.h"
#include <arpa/inet.h>
#include <string.h>

// A C string ends at a zero byte, so glibc would read only the part before one.
static bool is_c_string(Text text) { return strlen(text.data) == text.size; }

static U32OrNone glibc_inet_pton(Text text) {
  struct in_addr address;
  if (!is_c_string(text) || inet_pton(AF_INET, text.data, &address) != 1) return (U32OrNone){0};
  return (U32OrNone){.is_some = true, .value = ntohl(address.s_addr)};
}

static U32OrNone glibc_inet_aton(Text text) {
  struct in_addr address;
  if (!is_c_string(text) || inet_aton(text.data, &address) == 0) return (U32OrNone){0};
  return (U32OrNone){.is_some = true, .value = ntohl(address.s_addr)};
}
