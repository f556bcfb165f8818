# payouts
Shares a stream of payouts among holders whose stakes keep changing.
