# Reviews

## 2027-01-08, at f784e8f
One minor bug. No wrong verdict, missed duplicate, panic or broken must-hold rule was found. Each
sheet below has the header `name,address,mask,run,ladder,locked,needs`.

### What was tried
- 55,000 random rigs of 3 to 40 devices through the built program, about half with a scan, each with
  `--no-ladder` and without. A new model checked the verdicts, duplicates, settling, the scan's
  sections, the changes' safety, "Check first", the cables, the ladder ending and the "After" line.
- Odd addresses, masks, runs and options, control characters, byte-order marks, CR LF, notes of
  several lines, a sheet given twice, one that's empty or cut short, links, pipes, and a report as a sheet.
- Nine shapes of rig for speed. The slowest, 1,000 nodes that each need four consoles, took 7 s.
- The gaps that README.md and NOTES.md name.

### Bug
**1. A new address loses the device's last number, though that's free and fits (minor).**

    Console,10.0.0.100,24,Stage,no,yes,
    Gateway,10.0.0.9,28,Stage,no,no,Console
    Node,2.0.0.167,24,Stage,no,no,Console;Gateway

- Right answer: Gateway's mask becomes 255.255.255.0, and Node goes to **10.0.0.167**. NOTES.md says
  that a suggested address "keeps the device's last number if that's free and fits the subnet". No
  other device has or is given 167, and a sheet with those two changes passes 3 of 3.
- What it did: it changed Gateway's mask in that way, and said `Node (floor): change the address from
  2.0.0.167 to 10.0.0.7.` That list is safe and works, but the unit loses its number for nothing.

### For the owner to decide
Each was seen. None plainly breaks a written rule, but each could hurt a crew. The worst come first.

1. **Should the report ask for cables that make a loop?** For this rig it says that they "need a
   cable" between FOH and Stage, FOH and Truss, and Stage and Truss. Any two would do. On switches
   with no spanning tree, laying all three would flood the whole network, and nothing warns of it.

       Console,10.0.0.1,24,FOH,no,no,Rack;Node
       Rack,10.0.0.2,24,Stage,no,yes,Node
       Node,10.0.0.3,24,Truss,yes,no,

2. **Should a device that's known to read octal get an address that padding would change?** If
   2.0.0.16 and 3.0.0.20 answer a scan, Node settles at its octal reading, and is told to move to
   2.0.0.20. A panel that always shows three digits makes that `002.000.000.020`, which in octal is
   the locked Rack's address. The "After" line promises 0 queries and 0 duplicates.

       Rack,2.0.0.16,24,Stage,no,yes,
       Node,003.000.000.024,24,Stage,no,no,Rack

3. **Should a scan settle addresses on a run that lists a DHCP device?** Take Node at `10.0.0.021`
   (really 21), Rack at `10.0.0.21` and Laptop at `DHCP` (really 17). The scan settles Node at 17, so
   the real duplicate goes unreported, and both pass with their console. README.md names this limit,
   but its advice, to list every device and switch them all on, doesn't prevent this case.
4. **Should a cable come with a warning about addresses that could be anything?** Console is
   `10.0.0.5` on Stage and needs a rack on FOH, where the locked Gateways are `10.0.0.4-6`. The
   Gateways are queried, but the cable that would knock one out is asked for with no warning.
5. **Should a change spoil a connection that lacks only a cable?** Console (`10.0.0.2`, Stage) needs
   the locked Rack (`10.0.0.1`, FOH) and Node (`2.0.0.3`, Stage, on the floor). Console is moved to
   2.0.0.2, and then the cable "wouldn't pass with that alone". Moving Node would cost no more.
6. **Should `--no-ladder` list changes that mend nothing?** This is open in NOTES.md, and four devices
   show it. Hazer is sent to 10.0.0.4 to meet a console that stays at 2.0.0.2, and 1 of 3 connections
   pass before and after. Sending it to 2.0.0.4 would mend one from the floor.

       Rack,10.0.0.1,24,Stage,no,yes,
       Console,2.0.0.2,8,Stage,no,no,Rack;Node;Hazer
       Node,2.0.0.3,8,Stage,yes,no,
       Hazer,192.168.1.4,24,Stage,no,no,

7. **Should more runs count as unknown?** `ditto`, `T.B.D.`, `(TBD)` and `Stage？` (with a full-width
   mark) are real runs, as README.md allows. Each hid a duplicate with a device on Stage, and exited with 0.
8. **May one moved device take another's last number?** Nodes at 2.0.0.1, .2 and .3 that join a rack at
   10.0.0.1 get .2, .3 and .4, though only the first had to lose its number. If "free" in bug 1's
   rule means free on the sheets, this breaks it too.

### What's called proved
Each of these slips, made in a scratch copy, left all 139 claims proved, and was caught by the tests.
So README.md shouldn't call those jobs proved.
- The sheet's reader takes padding off a cell before glibc sees it, so the address counts as plain.
- A padded address loses its octal reading, after the parsers' answers are compared.
- A scan's run keeps the scan's spelling, and so matches no device.
- With `--no-ladder`, an empty list is cut down in place of the usual one.
- With `--no-ladder`, the command exits with 1 whatever the check found.
