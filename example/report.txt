Late returns
Message  Reference  Amount  Arrived                  Due by end of  Reason
      2  DEP-1002   $89.99  2027-01-15 00:04:37 EST  2027-01-14     Account closed

Returns that may be late
Message  Reference   Amount  Arrived                     Due by end of  Reason
      6  DEP-1005   $275.00  by 2027-01-19 11:20:00 EST  2027-01-15     Stop payment

Returns on time
Message  Reference     Amount  Arrived                     Due by end of  Reason
      1  DEP-1001   $1,250.00  2027-01-14 16:02:11 EST     2027-01-14     Insufficient funds
      7  DEP-1003   $4,300.50  by 2027-01-19 15:41:09 EST  2027-01-19     Refer to maker

Notices that match nothing
Message  Reference   Amount  Arrived                  Why
      4  DEP-1004   $621.00  2027-01-19 09:12:45 EST  the deposit is for $612.00

Duplicates
Message  Reference     Amount  Arrived                  Repeats
      3  DEP-1001   $1,250.00  2027-01-15 08:30:00 EST  message 1

To read by hand
Message  From                Subject               Problem
      5  ops@harbor.example  Our new phone number  no notice was found

1 late, 1 maybe late, 2 on time, 1 unmatched, 1 duplicate, 1 to read, 0 handled before.
