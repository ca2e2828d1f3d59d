# A made-up clinic on a weak link, which gets farther each time.
2027-01-04T09:00:00+03:00 send 17 0-29999/70000
2027-01-04T09:01:00+03:00 ack 17 24000/70000
2027-01-04T09:02:00+03:00 disconnect
2027-01-04T15:00:00+03:00 send 17 24000-69999/70000
2027-01-04T15:01:00+03:00 ack 17 70000/70000
2027-01-05T09:00:00+03:00 send 18 0-40999/150000
2027-01-05T09:01:00+03:00 ack 18 36000/150000
2027-01-05T09:02:00+03:00 disconnect
2027-01-05T15:00:00+03:00 send 18 36000-57999/150000
2027-01-05T15:01:00+03:00 ack 18 56000/150000
2027-01-05T15:02:00+03:00 disconnect
2027-01-06T09:00:00+03:00 send 18 56000-102999/150000
2027-01-06T09:01:00+03:00 ack 18 96000/150000
2027-01-06T09:02:00+03:00 disconnect
