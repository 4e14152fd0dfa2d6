# Notes

## Open questions about the spec
- **Is `192.168.001.005` "an address with two possible readings"?** It's the same number in decimal and in octal, but inet_pton refuses it and inet_aton doesn't. It's queried, and its connections are still judged by that one number.
- **Are "one-way pairs" all pairs, or only the required ones?** Only the required ones. Two fixtures that never talk to each other would bury the pairs that matter.
- **Does a connection pass if one end has a duplicate address?** The spec says "only when", and doesn't say that being local is enough. It doesn't pass.
- **How much is a ladder to be avoided, if that makes the list longer?** One change up a ladder counts as five on the floor.
- **May a change move a device to another cable run?** No. The sheets don't say where a cable can reach, so the report asks for a cable and leaves it to the crew.

## Rules that must always hold
1. A connection passes only when each end sees the other as local, on the same cable run, however their addresses are read.
2. An address with two possible readings is always queried.
3. Two devices with one address on one cable run are always reported.
4. I'm never told to change locked equipment.
5. The changes never break a required connection that worked, or one that may be working behind a queried address.
6. I'm never told to give a device an address that another one has.
