# A made-up clinic, whose batch 42 always fails at the same place.
2027-01-04T08:00:00+03:00 send 41 0-51999/52000
2027-01-04T08:01:00+03:00 ack 41 52000/52000
2027-01-04T17:00:00+03:00 send 42 0-32767/90000
2027-01-04T17:01:00+03:00 ack 42 32768/90000
2027-01-04T17:02:00+03:00 send 42 32768-49151/90000
2027-01-04T17:03:00+03:00 disconnect
2027-01-05T08:00:00+03:00 send 42 32768-49151/90000
2027-01-05T08:01:00+03:00 disconnect
2027-01-05T17:00:00+03:00 send 43 0-60999/61000
2027-01-05T17:01:00+03:00 ack 43 61000/61000
2027-01-05T17:02:00+03:00 send 42 32768-49151/90000
2027-01-05T17:03:00+03:00 disconnect
2027-01-06T08:00:00+03:00 send 42 32768-36863/90000
2027-01-06T08:01:00+03:00 disconnect
2027-01-06T17:00:00+03:00 send 44 0-46999/47000
2027-01-06T17:01:00+03:00 ack 44 47000/47000
2027-01-06T17:02:00+03:00 send 42 32768-49151/90000
2027-01-06T17:03:00+03:00 disconnect
