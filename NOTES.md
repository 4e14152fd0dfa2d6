# Notes

## Rules that must always hold
1. A connection passes only when each end sees the other as local, on the same cable run, under every reading of their addresses that a scan hasn't ruled out. It never passes on a run that the sheet marks as unknown.
2. An address with two possible readings is always queried, even once a scan has settled it.
3. Two devices with one address on one cable run are always reported.
4. I'm never told to change locked equipment, nor, with `--no-ladder`, a device that takes a ladder.
5. The changes never break a required connection that worked, or one that may be working behind a queried address. A settled device counts as having just the address that the scan found.
6. I'm never told to move a device to an address that the sheets show another one may have, or that answered a scan, on any run. That includes both readings of a settled address.
7. I'm never told to lay cables that, alone or together, would make a duplicate once the changes are made. An address under "Not on the sheets" counts as a device on its run.
8. Laying one cable for each line that asks for one never makes a loop.
9. I'm never given a new address without being told of every device on that run whose address could be anything.
10. Every device, lock and required connection on my sheets reaches the check as I wrote it. Text under a blank heading is never passed over.
11. If all that answered a scan is on the sheets, on that run, with a plain or padded address, no device is settled at an address that it doesn't have, whichever devices are off.
12. Every address that answered is a reading of a device on its run, or is reported.
13. `--no-ladder` changes nothing that the report says of the rig as written, nor the exit code.
14. The usual list never mends less than the `--no-ladder` one, nor takes more effort to mend as much.

## Other rules
These are the ones that neither SPEC.md nor README.md gives.

### Sheets
- Names, runs and headings match whatever their case, outer spaces and invisible characters, and any space between words counts as one. `TBD`, `TBC` and `unknown` are matched in that way too.
- A letter that can't be seen doesn't make a run's name, and any numeral does, even `Ⅲ` or `③`.
- `y` and `n` do for `yes` and `no`, and a blank doesn't.
- A cell that looks as if it holds a row stops the check with 2, since two ditto marks make CSV hide the row between them. That's a cell with a line break and seven or more parts between commas and breaks, of which one is a yes or a no.
- A connection to a name that's on no sheet, or from a device to itself, stops the check with 2.
- Sheets with no required connections, or no devices, exit with 0 if nothing else is wrong. The totals say "0 of 0".

### Addresses and masks
- A padded address with just one reading, such as `192.168.001.005`, is still queried, and is judged by that number. The connections of one with two readings pass if they work under both.
- The connections of an address that could be anything wait on its query. Its readings are inet_aton's, and those of each address in its text, as in `10.0.0.010 (old)` or `10.0.0.5/24`, where the `/24` isn't taken as a mask. Each counts as a possible duplicate, is never suggested for another device, and explains a scanned address.
- An address in such text is any four numbers with the same mark between them, apart from spaces and underscores, as in `IP10.  0.  0.  5` or `10,0,0,5`. If there's none, a shortened or hexadecimal word with a dot in it counts, with its padding and without.
- Masks are queried as addresses are. One that's shortened, has two readings or has a gap in its ones is unknown. A length from 0 to 32 with a leading zero is queried, with or without `/`. It's unknown if octal reads it as another number (`024`), and is otherwise used as its decimal length (`/08`, `07`). A lone `0` isn't padded.
- A subnet's first and last addresses can't be a device's, except in a /31. Nor can 0.x.x.x, 127.x.x.x, or 224.0.0.0 and above. Such an address shows up only through its required connections.

### Scans
- `run:` is in lower case, and the space after it may be left out. An empty scan file scans no run, and still brings the "Scan:" line, whose numbers have commas as the other totals do.
- A scan settles no mask, and no address that could be anything.

### Connections and cables
- A connection doesn't pass if either end has a duplicate address. The same address on two separate runs isn't a duplicate.
- Only required connections are listed as one-way pairs.
- No change moves a device to another run. The report asks for a cable instead, and says if that alone wouldn't make the connection pass.
- If the cables that connections need would bring a clash, the report warns against each cable of that network, and names one such clash. That's the first address under "Not on the sheets" that would clash there, with a listed device or another unlisted one. Only if there's none is it a clash between two listed devices.

### Changes
- Mending more problems comes first, then less effort, and then changing a mask rather than an address. By this order, the usual list is never worse than the `--no-ladder` one.
- A problem is a connection on one run whose ends aren't sure to see each other, or a surplus holder of an address. So mending a connection counts in full, even up a ladder, though a duplicate will still stop it.
- A device whose address or mask is in doubt isn't changed. If either could be anything, its peers on the same run may only have their masks widened. Other changes on that run aren't held up.
- "Check first" is in sheet order. A change of mask alone doesn't bring it, nor does an unknown mask, and it changes neither the totals nor the exit code.
- A suggested address doesn't end in 0 or 255. It keeps the device's last number if that's free and fits the subnet.
- No mask is widened past 255.0.0.0. A device that moves may get that mask where a narrower one would cost more climbs.
