card-declines [checkout]: resolved; response due 2027-01-11 17:10, met with 40m to spare
  From (UTC)                   Until  Responsible      Clock
  2027-01-11 05:10             07:13  Aiko (Tokyo)     12h00m left
  2027-01-11 07:13             07:14  Dev (Bengaluru)  9h57m left   accepted 07:12; not told yet
  2027-01-11 07:14             13:50  Dev (Bengaluru)  9h56m left
  2027-01-11 13:50             15:00  Dev (Bengaluru)  3h20m left   node down
  2027-01-11 15:00             15:20  Dev (Bengaluru)  2h10m left   off shift; node down; ESCALATED to Luís (no word from Bengaluru)
  2027-01-11 15:20             15:27  Dev (Bengaluru)  1h50m left   off shift; ESCALATED to Meera (no successor)
  2027-01-11 15:27             15:28  Bia (Recife)     1h43m left   accepted 15:26; not told yet
  2027-01-11 15:28             23:06  Bia (Recife)     1h42m left
  2027-01-11 23:06             23:21  Aiko (Tokyo)     stopped      accepted 23:05; not told yet
  2027-01-11 23:21             23:38  Aiko (Tokyo)     stopped      not told yet; ESCALATED to Rafa (Tokyo hasn't confirmed)
  2027-01-11 23:38  2027-01-12 02:15  Aiko (Tokyo)     stopped

orders-db-lag [checkout]: still open; response due 2027-01-12 06:20, none yet
  From (UTC)                   Until  Responsible      Clock
  2027-01-11 06:20             07:13  Aiko (Tokyo)     24h00m left
  2027-01-11 07:13             07:14  Dev (Bengaluru)  23h07m left  accepted 07:12; not told yet
  2027-01-11 07:14             13:50  Dev (Bengaluru)  23h06m left
  2027-01-11 13:50             15:00  Dev (Bengaluru)  16h30m left  node down
  2027-01-11 15:00             15:20  Dev (Bengaluru)  15h20m left  off shift; node down; ESCALATED to Luís (no word from Bengaluru)
  2027-01-11 15:20             15:27  Dev (Bengaluru)  15h00m left  off shift; ESCALATED to Meera (no successor)
  2027-01-11 15:27             15:28  Bia (Recife)     14h53m left  accepted 15:26; not told yet
  2027-01-11 15:28             23:06  Bia (Recife)     14h52m left
  2027-01-11 23:06             23:21  Aiko (Tokyo)     7h14m left   accepted 23:05; not told yet
  2027-01-11 23:21             23:38  Aiko (Tokyo)     6h59m left   not told yet; ESCALATED to Rafa (Tokyo hasn't confirmed)
  2027-01-11 23:38  2027-01-12 04:00  Aiko (Tokyo)     6h42m left

vpn-drops: resolved; response due 2027-01-11 10:00, met with 35m to spare
  From (UTC)        Until  Responsible        Clock
  2027-01-11 06:00  07:22  Ren (Tokyo)        4h00m left
  2027-01-11 07:22  07:23  Priya (Bengaluru)  2h38m left  accepted 07:20; not told yet
  2027-01-11 07:23  09:25  Priya (Bengaluru)  2h37m left

signing-key: resolved; response due 2027-01-11 08:45, missed by 35m
  From (UTC)        Until  Responsible     Clock
  2027-01-11 06:45  07:50  Ren (Tokyo)     2h00m left
  2027-01-11 07:50  08:00  Ren (Tokyo)     55m left    ESCALATED to Emi (no successor)
  2027-01-11 08:00  09:06  Ren (Tokyo)     45m left    off shift
  2027-01-11 09:06  09:07  Tomás (Lisbon)  21m over    accepted 09:05; not told yet
  2027-01-11 09:07  11:00  Tomás (Lisbon)  22m over

4 incidents, 3 escalated, 1 still open; 8 handovers
