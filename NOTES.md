# Notes

## Open questions
- **May a sink's cabinet change width?** The spec says that sinks never move. For now a sink, an
  appliance housing or a corner keeps both of its edges, so a range without that width is refused.
- **May two narrow units become one wide one?** The spec only speaks of combinations that replace a
  unit. For now neighbors with the same purpose may merge, since some walls fit in no other way.
- **Do end panels take up wall?** The spec adds up only units and fillers, so for now they don't.

## Rules that must always hold
1. Every wall's units and fillers add up to its exact length.
2. My sink and appliances stay exactly where they were.
3. Whatever replaces a unit does the same job, and no unit is dropped for a filler.
4. If any wall can't be fitted, my quote isn't touched.
5. My notes and unrelated charges are still there, word for word and in order.
6. I pay for the handles and end panels that the new units need, and the totals add up.
