# Notes

## Open questions
- SPEC.md gives no log format. The program reads CSV with a row for each reading, and expects the
  car's place as metres along a surveyed road. A team that logs only latitude and longitude has to
  convert them first.
- SPEC.md doesn't say how long a "long" gap is, or how little evidence is "too little". Both are
  options, whose defaults should be tried on a real car's logs.

## Rules that must always hold
1. No accepted coast contains motor power or braking.
2. No accepted coast contains a long gap in any channel.
3. Every moment of a log is in exactly one stretch, and a rejected stretch says why.
4. Paired coasts run opposite ways, and share the same setup, road section and some speed range.
5. No coast is used in more than one pair.
6. A setup with too little evidence gets no estimate.
7. A hill or a steady wind doesn't pass for the car's own resistance.
