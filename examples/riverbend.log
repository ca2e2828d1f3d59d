# A made-up clinic on a weak link, whose server drops a partial upload overnight.
2027-01-03T09:00:00+03:00 send 5 0-29999/30000
2027-01-03T09:01:00+03:00 ack 5 30000/30000
2027-01-03T09:02:00+03:00 send 6 0-79999/120000
2027-01-03T09:03:00+03:00 ack 6 64000/120000
2027-01-03T09:04:00+03:00 disconnect
2027-01-04T09:00:00+03:00 ack 6 0/120000
2027-01-04T09:01:00+03:00 send 6 0-34999/120000
2027-01-04T09:02:00+03:00 ack 6 32000/120000
2027-01-04T09:03:00+03:00 disconnect
2027-01-05T09:00:00+03:00 ack 6 0/120000
2027-01-05T09:01:00+03:00 send 6 0-60999/120000
2027-01-05T09:02:00+03:00 ack 6 48000/120000
2027-01-05T09:03:00+03:00 disconnect
2027-01-06T09:00:00+03:00 ack 6 0/120000
2027-01-06T09:01:00+03:00 send 6 0-11999/120000
2027-01-06T09:02:00+03:00 ack 6 8000/120000
2027-01-06T09:03:00+03:00 disconnect
