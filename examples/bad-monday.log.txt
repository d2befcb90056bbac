2027-01-11 05:10  Tokyo      card-declines opens with Aiko
2027-01-11 05:30  Tokyo      Aiko notes on card-declines: One card in ten is declined.
2027-01-11 06:00  Tokyo      vpn-drops opens with Ren
2027-01-11 06:20  Tokyo      orders-db-lag opens with Aiko
2027-01-11 06:45  Tokyo      signing-key opens with Ren
2027-01-11 07:00  Tokyo      Tokyo#1: Ren offers vpn-drops to Inês
2027-01-11 07:00  Tokyo      Tokyo#2: Aiko offers card-declines, orders-db-lag to Dev
2027-01-11 07:01  Bengaluru  Tokyo#2: Dev is asked
2027-01-11 07:04  Lisbon     Tokyo#1: Inês is asked
2027-01-11 07:05  Bengaluru  Tokyo#2: Dev accepts
2027-01-11 07:06  Tokyo      Aiko notes on card-declines: Don't retry: that charges twice.
2027-01-11 07:06  Tokyo      Tokyo#2: withdrawn, as the notes changed
2027-01-11 07:06  Tokyo      Tokyo#3: Aiko offers card-declines, orders-db-lag to Dev
2027-01-11 07:07  Bengaluru  Tokyo#2: Dev is told that the acceptance didn't count
2027-01-11 07:08  Bengaluru  Tokyo#3: Dev is asked
2027-01-11 07:12  Bengaluru  Tokyo#3: Dev accepts
2027-01-11 07:13  Tokyo      Tokyo#3: Dev is now responsible for card-declines, orders-db-lag
2027-01-11 07:14  Bengaluru  Dev is told that card-declines is theirs
2027-01-11 07:14  Bengaluru  Dev is told that orders-db-lag is theirs
2027-01-11 07:15  Tokyo      Tokyo#1: withdrawn, as no answer came in time
2027-01-11 07:15  Tokyo      Tokyo#4: Ren offers vpn-drops to Priya
2027-01-11 07:16  Bengaluru  Tokyo#4: Priya is asked
2027-01-11 07:20  Bengaluru  Tokyo#4: Priya accepts
2027-01-11 07:22  Tokyo      Tokyo#4: Priya is now responsible for vpn-drops
2027-01-11 07:23  Bengaluru  Priya is told that vpn-drops is theirs
2027-01-11 07:50  Tokyo      signing-key is ESCALATED to Emi (no successor)
2027-01-11 09:00  Tokyo      Tokyo#5: Ren offers signing-key to Tomás
2027-01-11 09:01  Lisbon     Tokyo#5: Tomás is asked
2027-01-11 09:05  Lisbon     Tokyo#5: Tomás accepts
2027-01-11 09:06  Tokyo      Tokyo#5: Tomás is now responsible for signing-key
2027-01-11 09:07  Lisbon     Tomás is told that signing-key is theirs
2027-01-11 09:20  Lisbon     Tomás responds to signing-key
2027-01-11 09:25  Bengaluru  Priya resolves vpn-drops
2027-01-11 11:00  Lisbon     Tomás resolves signing-key
2027-01-11 13:50  Bengaluru  the node goes down
2027-01-11 15:00  Lisbon     card-declines is ESCALATED to Luís (no word from Bengaluru)
2027-01-11 15:00  Lisbon     orders-db-lag is ESCALATED to Luís (no word from Bengaluru)
2027-01-11 15:20  Bengaluru  the node is back
2027-01-11 15:20  Bengaluru  card-declines is ESCALATED to Meera (no successor)
2027-01-11 15:20  Bengaluru  orders-db-lag is ESCALATED to Meera (no successor)
2027-01-11 15:20  Bengaluru  Bengaluru#1: Dev offers card-declines, orders-db-lag to Bia
2027-01-11 15:22  Recife     Bengaluru#1: Bia is asked
2027-01-11 15:26  Recife     Bengaluru#1: Bia accepts
2027-01-11 15:27  Bengaluru  Bengaluru#1: Bia is now responsible for card-declines, orders-db-lag
2027-01-11 15:28  Recife     Bia is told that card-declines is theirs
2027-01-11 15:28  Recife     Bia is told that orders-db-lag is theirs
2027-01-11 16:30  Recife     Bia responds to card-declines
2027-01-11 23:00  Recife     Recife#1: Bia offers card-declines, orders-db-lag to Aiko
2027-01-11 23:01  Tokyo      Recife#1: Aiko is asked
2027-01-11 23:05  Tokyo      Recife#1: Aiko accepts
2027-01-11 23:06  Recife     Recife#1: Aiko is now responsible for card-declines, orders-db-lag
2027-01-11 23:21  Recife     card-declines is ESCALATED to Rafa (Tokyo hasn't confirmed)
2027-01-11 23:21  Recife     orders-db-lag is ESCALATED to Rafa (Tokyo hasn't confirmed)
2027-01-11 23:38  Tokyo      Aiko is told that card-declines is theirs
2027-01-11 23:38  Tokyo      Aiko is told that orders-db-lag is theirs
2027-01-12 02:15  Tokyo      Aiko resolves card-declines
