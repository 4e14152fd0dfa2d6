# Notes

## Open questions about the spec
- **May a rig that used to be quick take more than twice as long?** Rule 18 means always working out the floor's list too. That's slow if it moves thousands of devices that each need different peers, where one climb would do. One chain of 3,000 takes 9 s, though the climb is found in 0.1 s. Rule 18 wins.
- **Should a cable's warning name an unlisted device that clashes only until the changes are made?** It doesn't, since cables are judged after the changes. So giving the runs one name before making the changes can still drop that device from "Not on the sheets".

## Rules that must always hold
1. A connection passes only when each end sees the other as local, on the same cable run, under every reading of their addresses that a scan hasn't ruled out.
2. An address with two possible readings is always queried, even once a scan has settled it.
3. Two devices with one address on one cable run are always reported.
4. I'm never told to change locked equipment.
5. The changes never break a required connection that worked, or one that may be working behind a queried address. A settled device counts as having just the address that the scan found.
6. I'm never told to give a device an address that the sheets show another one may have. That includes both readings of a settled address.
7. I'm never told to lay cables that, alone or together, would make a duplicate once the changes are made. An address under "Not on the sheets" counts as a device on its run.
8. A connection never passes on a run that the sheet marks as unknown.
9. I'm never given a new address without being told of every device on that run whose address could be anything.
10. Every device, lock and required connection on my sheets reaches the check as I wrote it.
11. If all that answered a scan is on the sheets, on that run, with a plain or padded address, no device is settled at an address that it doesn't have, whichever devices are off.
12. I'm never told to move a device to an address that answered a scan, on any run.
13. Every address that answered is a reading of a device on its run, or is reported.
14. With `--no-ladder`, I'm never told to change a device that takes a ladder.
15. `--no-ladder` changes nothing that the report says of the rig as written, nor the exit code.
16. Laying one cable for each line that asks for one never makes a loop.
17. Text under a blank heading is never passed over.
18. The usual list never mends less than the `--no-ladder` one, nor takes more effort to mend as much.

## Other rules
- A padded address may mean its decimal number or inet_aton's octal one. Its connections pass if they work under both. One that's the same in both, such as `192.168.001.005`, is still queried, and is judged by that one number. So is one that a scan has settled.
- Of all the ways to leave each two-reading padded address on a scanned run with one reading, the best are those in which the most scanned addresses are a reading of a device on that run. A device is settled if its reading is the same in all of the best ways.
- If both readings of a lone padded address answer a scan, it stays queried and unsettled, with no other warning, though one of the two is some other device.
- A scan settles no mask, and no address that could be anything. Every reading of such an address still explains a scanned one, so `10.5` keeps 10.0.0.5 out of "Not on the sheets".
- In a scan, `run:` is in lower case, and the space after it may be left out. An empty scan file scans no run, and still brings the "Scan:" line, whose numbers have commas as the other totals do.
- An address that's shortened, hexadecimal, blank or unreadable could be anything, so its connections wait on the query. inet_aton's reading of it still counts as a possible duplicate.
- So could an address with other text beside it, such as `10.0.0.5/24` or `10.0.0.010 (old)`. Each reading of each address in that text counts as a possible duplicate, and is never suggested for another device. `10.0.0.5/24` is queried, and isn't taken as an address and a mask.
- An address in such text is any four numbers with the same mark between them, apart from spaces and underscores, as in `IP10.  0.  0.  5` or `10,0,0,5`. If there's none, a shortened or hexadecimal word with a dot in it counts, with its padding and without.
- Masks are queried as addresses are. One that's shortened, has two readings or has a gap in its ones is unknown. A length from 0 to 32 with a leading zero is queried, with or without `/`. It's unknown if octal reads it as another number (`024`), and is otherwise used as its decimal length (`/08`, `07`). A lone `0` isn't padded.
- A device whose address or mask is in doubt isn't changed. If either could be anything, its peers on the same run may only have their masks widened.
- A subnet's first and last addresses can't be a device's, except in a /31. Nor can 0.x.x.x, 127.x.x.x, or 224.0.0.0 and above. Such an address shows up only through its required connections.
- The same address on two separate runs isn't a duplicate. If the cables that connections need would join those runs, the report warns against each cable of that network, and names one such clash. That's the first address under "Not on the sheets" that would clash there, with a listed device or another unlisted one. Only if there's none is it a clash between two listed devices. It also says if a cable alone wouldn't make its connection pass.
- A connection doesn't pass if either end has a duplicate address.
- Only required connections are listed as one-way pairs.
- Mending more problems comes first, then less effort, and then changing a mask rather than an address. A problem is a connection on one run whose ends aren't sure to see each other, or a surplus holder of an address. One change up a ladder is as much effort as five on the floor. By this order, the usual list is never worse than the `--no-ladder` one.
- A change is suggested for a connection that a duplicate will still stop, even up a ladder. It counts as much as one that makes a connection pass now, and may be chosen over it.
- `--no-ladder` lists just the changes that you'd get without it if every device that takes a ladder were locked. "Check first", "Left to sort out" and the "After" line go by those changes, and by the real locks.
- With `--no-ladder`, a duplicate or a connection for which no safe change was found ends with `it may take a ladder.` if one of its own devices takes a ladder and isn't locked. So does such a connection if the usual list would make it pass.
- No change moves a device to another run. The report asks for a cable instead, unless those asked for on earlier lines already join the two runs, directly or through others. The line then has `they'll be joined by the cabling above` in place of `they need a cable between A and B`.
- Each row stands alone, even if several are ports of one device.
- An address that could be anything doesn't hold up the changes on its run. "Check first" lists such devices in sheet order, on each run where a device gets a new address. It doesn't look across a cable that the report asks for. A change of mask alone doesn't count, nor does an unknown mask, and the list changes neither the totals nor the exit code.
- A suggested address is on no sheet and in no scan, on any run, and doesn't end in 0 or 255. It keeps the device's last number if that's free and fits the subnet.
- No mask is widened past 255.0.0.0. A device that moves may get that mask where a narrower one would cost more climbs.
- Names, runs and headings match whatever their case, outer spaces and invisible characters, and any space between words counts as one. `y` and `n` do for `yes` and `no`, and a blank doesn't.
- `TBD`, `TBC` and `unknown` are matched as runs are. A letter that can't be seen doesn't make a run's name, and any numeral does, even `Ⅲ` or `③`.
- A cell that looks as if it holds a row stops the check with 2, since two ditto marks make CSV hide the row between them. That's a cell with a line break and seven or more parts between commas and breaks, of which one is a yes or a no.
- A connection to a name that's on no sheet, or from a device to itself, stops the check with 2.
- Sheets with no devices exit with 0. So do sheets with no required connections, if they have no query or duplicate. The totals say "0 of 0".
