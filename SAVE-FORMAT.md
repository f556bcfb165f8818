# The form of a save
Saves are written as version 2. Every later version of the package has to open those, and those of
version 1. tests/version_1.tests and tests/version_2.tests keep one of each to check that. A new form gets
a new version number, and its own types beside core/form.stet's.

## The frame
| Offset | Bytes | What's there |
|-|-|-|
| 0 | 8 | The byte `89`, in hex, and then `PAYOUTS` |
| 8 | 1 | The version, which is 1 or 2 |
| 9 | 8 | The size of the body, n, big-endian |
| 17 | n | The body |
| 17 + n | 4 | The CRC-32 (gzip's) of all that comes before it, big-endian |

Every version starts with the first two. A reader that finds a later version looks no further.

## The body
It's one record in Stet's binary format, which `stet doc BYTES.binary` describes in full. In short, a
value starts with a byte that has three bits for its kind and five for a number. A number from 24 to 31
means that the real one follows in 1 to 8 bytes, lowest first.

| Kind, in hex | Value | Its number | What follows |
|-|-|-|-|
| `00` | A whole number from 0 up | Itself | |
| `20` | A negative one | n, for -1 - n | |
| `40` | Bytes or a text | How many bytes | The bytes |
| `60` | A list | How many values | The values |
| `80` | A record | How many fields | Each field's two-byte name, and then their values |
| `a0` | A list of one or more records | How many records | The number of fields, their names, and then each record's values |

A *count* is a whole number from 0 to 2^63 - 1. A *time* is a whole number of microseconds since the
start of 1970, UTC, from -2^59 to 2^59. An *amount* is exactly 40 bytes, which are a big-endian number of
grains: 8 bytes of whole units and 32 of fraction. The fields are written in this order.

| Record | Field | Its name, in hex | Value |
|-|-|-|-|
| The body | `report_count` | `40 c5` | A count of the stake changes, lump sums, streams and stops that have been accepted |
| | `pool` | `5e e8` | The state |
| The state | `holders` | `34 11` | A list of bytes, one for each holder, in the order they first came. Each is that holder in this same format, so `"cy"` is `43 42 63 79` |
| | `paid_in` | `09 38` | A count of units |
| | `now` | `46 b2` | A time |
| | `streams` | `ca eb` | A list of the running streams, sorted by end and then by rate |
| | `ledger` | `f0 f2` | The ledger |
| A stream | `end` | `24 1f` | A time |
| | `rate` | `e4 32` | The amount that it releases each microsecond |
| The ledger | `set_aside` | `7c 08` | An amount |
| | `stake_changes` | `6f 2e` | A count of the stakes that have been set and the streams that have been stopped, which limits the rounding |
| | `accounts` | `6b b9` | A list of accounts, one for each holder, in the same order |
| | `pending` | `83 e6` | The amount that's been released to holders since a stake was last set |
| An account | `stake` | `d5 13` | A count |
| | `banked` | `a4 99` | The amount that the holder had earned in all, when a stake was last set |
| | `claimed` | `96 bc` | A count of units |

In version 1, the body is just the state. It has no `report_count`, which is read as 0.

A holder has earned `banked + stake * share` grains, where `share` is `pending` divided by the total
stake and rounded up, or 0 if nobody holds a stake.

## What a reader checks
A save is damaged unless it has that form, and all of these hold:
- There's one account for each holder, and no holder is listed twice.
- The stakes add up to 2^63 - 1 at most. If they're all 0, so is `pending`.
- Nobody has claimed more than they've earned.
- Each stream ends after `now`.
- What the pool owes is `paid_in`, plus at most `paid_in * 2^60 + stake_changes * 2^63` grains of rounding,
  which is under 2^-128 of a unit. It owes every `banked`, `pending`, `set_aside`, and what each stream
  will release from `now` to its end.

A stop lowers `paid_in` and leaves the rounding as it was. So it adds 1 to `stake_changes`, or more if the
last check needs that, which only happens after an edited save. A report that would take `stake_changes` or
`report_count` past 2^63 - 1 is refused.
