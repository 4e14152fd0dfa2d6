# Reviews

## 2027-01-08, at f784e8f
One minor bug. No wrong verdict, missed duplicate, panic or broken must-hold rule was found. Each
sheet below has the header `name,address,mask,run,ladder,locked,needs`.

### What was tried
- 55,000 random rigs of 3 to 40 devices through the built program, about half with a scan, each with
  `--no-ladder` and without. A new model checked the verdicts, duplicates, settling, the scan's
  sections, the changes' safety, "Check first", the cables, the ladder ending and the "After" line.
- Odd addresses, masks, runs and options, control characters, byte-order marks, CR LF, notes of
  several lines, a sheet given twice, one that's empty or cut short, links, pipes, and a report as a sheet.
- Nine shapes of rig for speed. The slowest, 1,000 nodes that each need four consoles, took 7 s.
- The gaps that README.md and NOTES.md name.

### Bug
**1. A new address loses the device's last number, though that's free and fits (minor).**

    Console,10.0.0.100,24,Stage,no,yes,
    Gateway,10.0.0.9,28,Stage,no,no,Console
    Node,2.0.0.167,24,Stage,no,no,Console;Gateway

- Right answer: Gateway's mask becomes 255.255.255.0, and Node goes to **10.0.0.167**. NOTES.md says
  that a suggested address "keeps the device's last number if that's free and fits the subnet". No
  other device has or is given 167, and a sheet with those two changes passes 3 of 3.
- What it did: it changed Gateway's mask in that way, and said `Node (floor): change the address from
  2.0.0.167 to 10.0.0.7.` That list is safe and works, but the unit loses its number for nothing.

### For the owner to decide
Each was seen. None plainly breaks a written rule, but each could hurt a crew. The worst come first.

1. **Should the report ask for cables that make a loop?** For this rig it says that they "need a
   cable" between FOH and Stage, FOH and Truss, and Stage and Truss. Any two would do. On switches
   with no spanning tree, laying all three would flood the whole network, and nothing warns of it.

       Console,10.0.0.1,24,FOH,no,no,Rack;Node
       Rack,10.0.0.2,24,Stage,no,yes,Node
       Node,10.0.0.3,24,Truss,yes,no,

2. **Should a device that's known to read octal get an address that padding would change?** If
   2.0.0.16 and 3.0.0.20 answer a scan, Node settles at its octal reading, and is told to move to
   2.0.0.20. A panel that always shows three digits makes that `002.000.000.020`, which in octal is
   the locked Rack's address. The "After" line promises 0 queries and 0 duplicates.

       Rack,2.0.0.16,24,Stage,no,yes,
       Node,003.000.000.024,24,Stage,no,no,Rack

3. **Should a scan settle addresses on a run that lists a DHCP device?** Take Node at `10.0.0.021`
   (really 21), Rack at `10.0.0.21` and Laptop at `DHCP` (really 17). The scan settles Node at 17, so
   the real duplicate goes unreported, and both pass with their console. README.md names this limit,
   but its advice, to list every device and switch them all on, doesn't prevent this case.
4. **Should a cable come with a warning about addresses that could be anything?** Console is
   `10.0.0.5` on Stage and needs a rack on FOH, where the locked Gateways are `10.0.0.4-6`. The
   Gateways are queried, but the cable that would knock one out is asked for with no warning.
5. **Should a change spoil a connection that lacks only a cable?** Console (`10.0.0.2`, Stage) needs
   the locked Rack (`10.0.0.1`, FOH) and Node (`2.0.0.3`, Stage, on the floor). Console is moved to
   2.0.0.2, and then the cable "wouldn't pass with that alone". Moving Node would cost no more.
6. **Should `--no-ladder` list changes that mend nothing?** This is open in NOTES.md, and four devices
   show it. Hazer is sent to 10.0.0.4 to meet a console that stays at 2.0.0.2, and 1 of 3 connections
   pass before and after. Sending it to 2.0.0.4 would mend one from the floor.

       Rack,10.0.0.1,24,Stage,no,yes,
       Console,2.0.0.2,8,Stage,no,no,Rack;Node;Hazer
       Node,2.0.0.3,8,Stage,yes,no,
       Hazer,192.168.1.4,24,Stage,no,no,

7. **Should more runs count as unknown?** `ditto`, `T.B.D.`, `(TBD)` and `Stage？` (with a full-width
   mark) are real runs, as README.md allows. Each hid a duplicate with a device on Stage, and exited with 0.
8. **May one moved device take another's last number?** Nodes at 2.0.0.1, .2 and .3 that join a rack at
   10.0.0.1 get .2, .3 and .4, though only the first had to lose its number. If "free" in bug 1's
   rule means free on the sheets, this breaks it too.

### What's called proved
Each of these slips, made in a scratch copy, left all 139 claims proved, and was caught by the tests.
So README.md shouldn't call those jobs proved.
- The sheet's reader takes padding off a cell before glibc sees it, so the address counts as plain.
- A padded address loses its octal reading, after the parsers' answers are compared.
- A scan's run keeps the scan's spelling, and so matches no device.
- With `--no-ladder`, an empty list is cut down in place of the usual one.
- With `--no-ladder`, the command exits with 1 whatever the check found.

## 2027-01-08, second review, at 1bfa086
Two bugs, both in which changes are chosen. No wrong verdict, panic or broken must-hold rule was found.
The code is the same as in the review above, whose bug and questions are still open. Sheets have the
same header as there.

### What was tried
That review checked that the lists are safe. This one asked whether they're good, and followed the advice.
- 60,000 random rigs of 3 to 7 devices, against a separate search for a list that mends everything.
- 18,000 of 2 to 25 devices, a third with crowded subnets down to /32. Each was run again with the changes
  made, with its rows shuffled, and with its ladder devices locked. Every "After" line came true.
- 10,000 with consoles and groups of like nodes, and 1,200 more of about 200 devices, to find slow shapes.
  Also 10,000 devices that all pass (2 s), 1,000 runs, and a scan of a million addresses (5 s).
- Lone CRs, UTF-16, ditto and inch marks, a repeated header, a column with no heading, a 30 MB cell, and
  the line numbers in errors.
- A full disk, closed output, no environment, a link to the program, a missing main.foreign, a file name
  that isn't UTF-8, and 30 checks at once. README.md's sample report is exact.

### Bugs
**1. Every working truss node is readdressed up a ladder, where two changes on the floor mend everything.**

    Console,2.1.0.245,24,Stage,no,no,
    Hazer,2.0.0.246,16,Stage,no,no,
    Backup,10.0.0.247,24,Stage,no,no,Console;Hazer
    Rack,2.0.0.248,24,Stage,no,yes,Backup
    Node 1,2.1.0.1,24,Stage,yes,no,Console
    (and so on, to)
    Node 40,2.1.0.40,24,Stage,yes,no,Console

- Right answer: no ladder. Console's mask becomes 255.0.0.0, and Backup goes to 2.0.0.247 with that
  mask, which passes 43 of 43. The program prints just that if the nodes are marked as locked. SPEC.md
  asks for "a short list of changes, favoring devices reachable without a ladder". README.md warns that
  the list "may use a ladder" where a cleverer one wouldn't, but no owner would take 40 climbs for none.
- What it did: it listed **42 changes, 40 of them up a ladder**, moving Console, Backup and every node
  to 2.0.0.x. With 200 nodes it's 200 climbs. The list is safe, and works. With `--no-ladder` it moves
  only Backup, and says of Backup and Console that no safe change was found.
- Smaller cases: 107 of the 60,000 rigs got a ladder though all could be mended from the floor. Here
  Node is changed, but Console at 10.101.50.1/8 and Backup with /8 pass 3 of 3.

      Console,10.0.1.1,24,Stage,no,no,Backup;Node
      Backup,10.0.1.2,16,Stage,no,no,Rack
      Rack,10.0.1.4,24,Stage,no,yes,
      Node,10.101.50.11,24,Stage,yes,no,

**2. An address is changed for nothing, where the mask in the same line is enough (minor).**

    Rack,10.0.0.1,8,Stage,no,yes,Console;Backup;Server
    Console,10.101.1.2,24,Stage,no,no,Backup
    Backup,10.0.1.3,24,Stage,no,no,Server
    Server,10.101.1.4,16,Stage,no,no,

- Right answer: the three unlocked devices get the mask 255.0.0.0, and keep their addresses. That sheet
  passes 5 of 5. With as much mended for the same effort, NOTES.md asks for "changing a mask rather
  than an address".
- What it did: it changed those three masks, and also Backup's address, from 10.0.1.3 to 10.101.1.3.
  Of the 60,000 rigs, 25 had such an address.

### For the owner to decide
Each was seen, and none plainly breaks a written rule. The worst come first.

1. **Should "Give the runs that you'd join one name" be said while an unlisted device would clash?** Below,
   10.0.0.1 and 10.0.0.5 answer on both runs. The report lists 10.0.0.5 on FOH as not on the sheets, but
   its warning on the cable names only Node and Rack, as the rule says. Follow it, renaming FOH on the
   sheet and in the scan, and the unlisted device drops out of the report. Once Node is moved, the check
   exits with 0, though the cable would put a second device on Console's address.

       Console,10.0.0.5,24,Stage,no,no,Rack
       Node,10.0.0.1,24,Stage,no,no,
       Rack,10.0.0.1,24,FOH,no,yes,

2. **Should text under a blank heading stop the check?** If the header ends `needs,` and Console's row ends
   `Rack,Node`, as when a second name is typed in the next cell, Node is ignored as another column.
   With Node on another subnet, the check says 1 of 1 passing, and exits with 0.
3. **Should a device be moved to meet one that didn't answer the scan?** Node, up a ladder, is miscopied as
   `192.186.1.6`, and Console, which needs it, is `192.168.1.5`. The scan has 192.168.1.5 and .6. The report
   shows the silent device and the unlisted address, yet sends Console to 192.186.1.5, and promises 1 of 1.
4. **Should 169.254.x.x, or a mask of 0.0.0.0, be queried?** Panels show those when DHCP has failed or
   nothing is set. A truss node at `169.254.7.9` draws its console and a working hazer into 169.254.7.x.
   Devices at 10.0.0.1 and 192.168.1.2, each with the mask `0.0.0.0`, pass with exit code 0.
5. **May a mend this plain be missed?** README.md allows it, and 73 of the 60,000 rigs were left with a
   problem though all could be mended. Here both desks are sent to 10.0.0.x/24, and Gateway is left out of
   reach, even on a second check. Console at 10.0.0.1/16 and Backup at 10.0.1.2/16 pass 3 of 3.

       Console,192.168.0.1,24,Stage,no,no,Backup;Rack
       Backup,192.168.0.2,24,Stage,no,no,Gateway
       Gateway,10.0.1.3,24,Stage,no,yes,
       Rack,10.0.0.4,24,Stage,no,yes,

6. **Is it fast enough on a large rig with factory addresses?** A locked rack at 10.101.0.1/16 needs three
   consoles at 2.1.0.1/8 to 2.1.0.3/8, and truss nodes that are all at 2.0.0.1/8 each need those four. About
   1,000 nodes took 9 to 16 s, where README.md says "a few seconds". With other checks running beside it,
   3,000 took 250 s, or 140 s with an address each, where it says "a minute or more".
